.panels { display: grid; grid-template-columns: minmax(0, 5fr) minmax(0, 7fr); gap: 1rem; align-items: start }
.panels > .stack { --gap: 1rem }

.stats { grid-template-columns: 1fr 1fr; gap: 1rem }
.stats > div { padding: 0; border: 0 }
.stats dd { font-size: 1.375rem }

/* A phone has one column, in which the owners' totals come before the field's. */
@media (max-width: 56rem) {
  .panels { grid-template-columns: minmax(0, 1fr) }
  .panels > .stack { display: contents }
  .field-totals { order: 1 }
}
