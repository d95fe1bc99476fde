@import "stet/look";

@palette { color: #1e4e8c; gray: cool }

.sign-in { width: 100%; max-width: 24rem; margin-inline: auto }
.signed-out { visibility: hidden }
.sign-in-again { width: 26rem; border: 0; background: none; box-shadow: none }
.sign-in-again[open] { display: grid; gap: 1rem }
.sign-in-again > .row { order: -1 }
.sign-in-again::backdrop { background: var(--background) }
fieldset[name=code] { display: contents }

/* A placement's screens have a tower beside their figures. */
main.roomy { max-width: 86rem }
.description { max-width: 48rem; white-space: pre-line; overflow-wrap: anywhere }
.workspace { display: grid; gap: 1.5rem; align-items: start; grid-template-columns: minmax(0, 1fr) }

@media screen and (width >= 64rem) {
  .workspace { grid-template-columns: repeat(2, minmax(0, 1fr)) }
  .workspace > .drawing { position: sticky; top: calc(var(--look-bars) + 1rem) }
}

.layer-fields { display: grid; grid-template-columns: 5.5rem 1fr 1fr auto; gap: 0.75rem; align-items: start }
.layer-fields > b { margin-top: 2.1rem }
.layer-fields > button { margin-top: 1.6rem }

@media (width < 40rem) {
  .layer-fields { grid-template-columns: 1fr 1fr auto; row-gap: 0.25rem }
  .layer-fields > b { grid-column: 1 / -1; margin: 0 }
}

.step { display: flex; gap: 0.625rem; align-items: center }
.step > span { display: grid; place-items: center; width: 1.625rem; height: 1.625rem; border-radius: 50%; background: var(--muted); font-size: 0.875rem }
.step > .done { background: var(--primary); color: var(--primary-foreground) }

.invite { display: grid; grid-template-columns: minmax(0, 1fr) auto; gap: 0.5rem; align-items: start }
.invite > :is(small, .form-error) { grid-column: 1 / -1 }

.pair { display: grid; grid-template-columns: 1fr 1fr; gap: 1rem }
.figures { display: grid; grid-template-columns: repeat(3, 1fr); gap: 0.5rem 1rem; margin: 0 }
.figures.signed { padding-bottom: 0.75rem; border-bottom: 1px solid var(--border); color: var(--primary-text) }
.figures dt { color: var(--muted-foreground); font-size: 0.8125rem }
.figures dd { margin: 0; font-size: 1.0625rem; font-weight: 600; font-variant-numeric: tabular-nums }

/* Each insurer has one of these. None is red, which is kept for gaps. */
.tint-0 { --hue: 255 }
.tint-1 { --hue: 165 }
.tint-2 { --hue: 90 }
.tint-3 { --hue: 305 }
.tint-4 { --hue: 205 }
.tint-5 { --hue: 130 }
.tint-6 { --hue: 60 }
.tint-7 { --hue: 280 }
.tint-8 { --hue: 185 }
.tint-9 { --hue: 335 }
[class*="tint-"] { background: light-dark(oklch(0.84 0.09 var(--hue)), oklch(0.45 0.1 var(--hue))); color: light-dark(oklch(0.25 0.06 var(--hue)), white) }
.named { display: inline-flex; gap: 0.5rem; align-items: center }
.swatch { flex: none; width: 0.75rem; height: 0.75rem; border-radius: 3px; print-color-adjust: exact }
.swatch.uninsured { background: repeating-linear-gradient(135deg, var(--destructive) 0 1.5px, transparent 1.5px 4px); box-shadow: inset 0 0 0 1px var(--destructive) }

.loss-controls { display: grid; grid-template-columns: minmax(0, 11rem) minmax(0, 1fr); gap: 1rem; align-items: end }
.loss-controls > input { width: 100%; margin-bottom: 0.5rem }
.samples { --gap: 0.375rem }
.payers small { display: block; padding-inline-start: 1.25rem }
