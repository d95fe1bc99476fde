@import "stet/look";

@palette { color: #1e4e8c; gray: cool }

.sign-in { width: 100%; max-width: 24rem; margin-inline: auto }
.signed-out { visibility: hidden }
.sign-in-again { width: 26rem; border: 0; background: none; box-shadow: none }
.sign-in-again[open] { display: grid; gap: 1rem }
.sign-in-again > .row { order: -1 }
.sign-in-again::backdrop { background: var(--background) }
fieldset[name=code] { display: contents }

/* A placement's screens have a tower beside their figures. */
main.roomy { max-width: 86rem }
.description { max-width: 48rem; white-space: pre-line; overflow-wrap: anywhere }
