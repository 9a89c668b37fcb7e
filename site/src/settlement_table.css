.what p { margin: 0; overflow-wrap: anywhere }

/* On a phone, an undone settlement's date would otherwise squeeze the rest of its card. */
.settlements .status { white-space: normal }

/* On a card, what was settled gets a whole line, since its note can be long. */
.what { min-width: min(20rem, 80vw) }
