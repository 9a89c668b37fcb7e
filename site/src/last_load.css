li strong { min-width: 5.5rem; text-align: end }
.last-load :global(input) { max-width: 10rem }
