/* A driver holds this up at the scale house, so it's the boldest thing on the screen. */
.placard {
  display: grid;
  gap: .375rem;
  padding: 1.25rem;
  border-radius: var(--radius);
  background: var(--owner, var(--foreground));
  color: var(--background);
}
.placard > * { margin: 0; color: inherit }
.directions { display: flex; align-items: center; gap: .375rem }
.directions > :global(svg) { flex: none }

/* A name or a link may be one long word. Unlike break-word, this keeps it from widening a grid. */
.own-load { overflow-wrap: anywhere }
.own-load > :global(button) { width: 100% }
