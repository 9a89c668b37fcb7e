.new-split { display: grid; gap: .5rem }
.new-split > * { margin: 0 }
.new-split strong { white-space: nowrap }
