.panels { display: grid; grid-template-columns: minmax(0, 1fr); gap: 1rem; align-items: start }
.panels > .stack { --gap: 1rem }

@media (min-width: 56rem) {
  .panels { grid-template-columns: minmax(0, 5fr) minmax(0, 7fr) }
}
