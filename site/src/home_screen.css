.field-cards { display: grid; gap: 1rem; grid-template-columns: repeat(auto-fill, minmax(min(21rem, 100%), 1fr)) }
.field-card { display: grid; grid-template-rows: auto 1fr auto; gap: 1rem; color: inherit; text-decoration: none; overflow-wrap: anywhere }
.field-card:hover { border-color: var(--primary) }
.field-card ul { display: grid; align-content: start; gap: .375rem; margin: 0; padding: 0; list-style: none }
.field-card h3 { font-size: 1.25rem }
.field-card li { display: flex; justify-content: space-between; gap: 1rem; margin: 0 }
.field-card .number { flex: none }
.yours { font-weight: 650 }
.news { padding-top: .75rem; border-top: 1px solid var(--border) }
