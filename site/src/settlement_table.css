.what p { margin: 0; overflow-wrap: anywhere }

/* On a phone, an undone settlement's date would otherwise squeeze the rest of its card. */
.settlements .status { white-space: normal }
