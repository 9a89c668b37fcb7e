.field-cards { display: grid; gap: 1rem; grid-template-columns: repeat(auto-fill, minmax(min(21rem, 100%), 1fr)) }
.field-card { color: inherit; text-decoration: none }
.field-card:hover { border-color: var(--primary) }
.field-card ul { display: grid; gap: .375rem; margin: 0; padding: 0; list-style: none }
