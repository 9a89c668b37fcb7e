.basics, .owner-inputs { display: grid; gap: 1rem; align-items: start }
.owner-inputs { position: relative }
.owner-inputs > button { position: absolute; top: .25rem; inset-inline-end: .25rem }

@media (min-width: 50rem) {
  .basics { grid-template-columns: 3fr 2fr 3fr }
  .owner-inputs { grid-template-columns: 1fr 8rem 1fr 1fr }
}
