@import "stet/look";

/* The colors are those of ripe wheat, and the type is large enough to read in a cab. */
@palette { color: #a35c07; gray: warm }

:root { --font-size: 16px; --radius: 10px }

.short-form { max-width: 30rem }

.welcome { display: grid; justify-items: center; gap: .75rem; margin-top: 6vh; text-align: center }
.welcome svg { width: 3.5rem; height: 3.5rem; color: var(--primary-text) }
.welcome p { max-width: 28rem }
.sign-in { width: 100%; max-width: 24rem; margin-inline: auto }
.signed-out { visibility: hidden }
.sign-in-again { width: 26rem; border: 0; background: none; box-shadow: none }
.sign-in-again[open] { display: grid; gap: 1rem }
.sign-in-again > .row { order: -1 }
.sign-in-again::backdrop { background: var(--background) }
fieldset[name=code] { display: contents }
