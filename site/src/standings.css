.standings { --gap: 1.25rem }
.standing { display: grid; gap: .5rem }
.standing h3 { overflow-wrap: anywhere }
.balance { font-weight: 600 }
.totals { text-align: start; white-space: normal }
.totals:has(+ .year-total) { margin-block-end: -.375rem }
.year-total { font-size: .875rem }
.year-total .number { display: inline-block; text-align: start }  /* so that a phone wraps at the colon */

.bar { position: relative; display: flex; height: 1.75rem; border-radius: 4px; background: var(--muted) }
.bar, .legend { print-color-adjust: exact }
.bar .block { box-shadow: inset -2px 0 var(--card) }
.bar.crowded .block { border-radius: 0; box-shadow: none }
.bar .mark { position: absolute; inset-block: -.3rem; translate: -50% }

.block { border-radius: 3px; background: var(--owner) }
.block.estimate {
  background: repeating-linear-gradient(135deg, var(--owner) 0 2px, transparent 2px 6px);
}
.block.settled { background: color-mix(in srgb, var(--owner) 40%, transparent) }
.mark { width: 3px; border-radius: 2px; background: var(--foreground) }

.legend { --owner: var(--muted-foreground); display: flex; flex-wrap: wrap; gap: .25rem 1rem; font-size: .8125rem }
.legend span { display: flex; align-items: center; gap: .375rem }
.legend i { height: .875rem }
.legend .block { width: 1.25rem }
