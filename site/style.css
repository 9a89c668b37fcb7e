@import "stet/look";

/* The colors are those of ripe wheat, and the type is large enough to read in a cab. */
@palette { color: #a35c07; gray: warm }

:root { --font-size: 16px; --radius: 10px }

.short-form { max-width: 30rem }
.input-pair { display: grid; grid-auto-flow: column; grid-auto-columns: 1fr; gap: .75rem }

/* Each of a field's owners has a color, by their place in its list. src/grain.stet picks it. */
.owner-0 { --owner: light-dark(#2f6b3c, #7cc48c) }
.owner-1 { --owner: light-dark(#265d9c, #86b6ee) }
.owner-2 { --owner: light-dark(#a23e2a, #f09b87) }
.owner-3 { --owner: light-dark(#6d449c, #c3a2ee) }
.owner-4 { --owner: light-dark(#0d6a70, #6cc9cf) }
.owner-5 { --owner: light-dark(#9c2f68, #ef97c3) }
.owner-name::before {
  content: "";
  display: inline-block;
  width: .7em;
  height: .7em;
  margin-inline-end: .45em;
  border-radius: 3px;
  background: var(--owner);
  print-color-adjust: exact;
}

.eyebrow { font-size: .8125rem; font-weight: 600; letter-spacing: .06em; text-transform: uppercase }
.big-name { color: var(--owner); font-size: 2.125rem; font-weight: 750; line-height: 1.1; overflow-wrap: anywhere }
.big-button { width: 100%; min-height: 3.5rem; font-size: 1.125rem }

.welcome { display: grid; justify-items: center; gap: .75rem; margin-block: 6vh 1rem; text-align: center }
.welcome > * { margin: 0 }
.welcome svg { width: 3.5rem; height: 3.5rem; color: var(--primary-text) }
.welcome p { max-width: 28rem }
.sign-in { width: 100%; max-width: 24rem; margin-inline: auto }
.signed-out { visibility: hidden }
.sign-in-again { width: 26rem; border: 0; background: none; box-shadow: none }
.sign-in-again[open] { display: grid; gap: 1rem }
.sign-in-again > .row { order: -1 }
.sign-in-again::backdrop { background: var(--background) }

/* These only tell a form about an input that isn't always drawn. */
fieldset[name] { display: contents }
