@import "stet/look";

@palette { color: #1e4e8c; gray: cool }

/* Give a field for an amount this much room, which fits 1,000,000,000,000.00. */
:root { --amount-field: calc(18ch + 1.5rem) }

/* ## The layout of every screen */

.workspace { display: grid; grid-template-columns: minmax(0, 1fr); gap: 1.5rem; align-items: start }
.workspace form { max-width: none }
.workspace .list { margin-block: 0 }
main.flow > .workspace { margin-top: 1.5rem }
main.flow > .workspace + h2 { margin-top: 2.5rem }
hgroup > .description { max-width: 52rem; margin-top: 0.625rem; white-space: pre-line; overflow-wrap: anywhere }
:is(h2, h3, h4) > small { font-weight: 400 }

/* These can hold a long name that has no space to break at. */
h1, .panel li > div, .multi-select, .account, .named, .form-error, [role=tooltip] { overflow-wrap: anywhere }

/* What was typed in a dialog that has closed is listed under the screen, in line with it. */
.unsaved { padding-inline: 1rem }

/* A tower goes beside its figures, so the screens are wider than the look's. */
@media screen and (width >= 64rem) {
  main.flow:not(.narrow) { max-width: 86rem }
  .shell > header, .unsaved { padding-inline: max(2.5rem, (100% - 81rem) / 2) }
  .workspace { grid-template-columns: minmax(0, 11fr) minmax(0, 9fr) }
  .workspace > .drawing { position: sticky; top: calc(var(--look-bars) + 1rem) }
}

/* ## Figures, totals and tables */

/* Figures share a row equally. One that needs more room takes it, and may start another row. */
.figures { display: flex; flex-wrap: wrap; gap: 0.5rem 1rem; margin: 0 }
.figures > div { flex: 1 1 6rem }
.figures dt { color: var(--muted-foreground); font-size: 0.8125rem }
.figures dd { margin: 0; font-size: 1.0625rem; font-weight: 600; font-variant-numeric: tabular-nums }

/* A result's totals share a row in the same way. */
.stats { display: flex; flex-wrap: wrap }
.stats > div { flex: 1 1 9rem }
.stats dd:first-of-type { font-size: clamp(1.125rem, 2.2vw, 1.75rem) }
main.flow > .stats { margin-top: 1.5rem }

/* In a table, the figures take the room that they need, and a name wraps in what's left. */
.data-table table { table-layout: auto }
.data-table td.numeric { max-width: none; overflow-wrap: normal }
:is(.insurers, .payers, .own-payments) .wrap { min-width: 0 }

/* The look would cut off a list's small print, which has amounts in it here. */
:is(.gaps, .lots) > li { flex-wrap: wrap; row-gap: 0.125rem; overflow-wrap: normal }
:is(.gaps, .lots) > li > div { min-width: min-content }
:is(.gaps, .lots) small { white-space: normal }

/* ## Telling insurers apart */

/* Each insurer has one of these tints. None is red, which is kept for gaps. */
.tint-0 { --hue: 255 }
.tint-1 { --hue: 160 }
.tint-2 { --hue: 85 }
.tint-3 { --hue: 305 }
.tint-4 { --hue: 205 }
.tint-5 { --hue: 125; --shade: 0.11 }
.tint-6 { --hue: 60; --shade: 0.09 }
.tint-7 { --hue: 275; --shade: 0.12 }
.tint-8 { --hue: 190; --shade: 0.14 }
.tint-9 { --hue: 330; --shade: 0.11 }

[class*="tint-"] {
  background: light-dark(oklch(calc(0.86 - var(--shade, 0)) 0.09 var(--hue)), oklch(calc(0.43 + var(--shade, 0) * 0.7) 0.09 var(--hue)));
  color: light-dark(oklch(0.22 0.05 var(--hue)), white);
}

.named { display: inline-flex; gap: 0.5rem; align-items: center }
.swatch { flex: none; width: 0.75rem; height: 0.75rem; border-radius: 3px; print-color-adjust: exact }
.swatch.uninsured { background: repeating-linear-gradient(135deg, var(--destructive) 0 1.5px, transparent 1.5px 4px); box-shadow: inset 0 0 0 1px var(--destructive) }

/* A tint alone can't tell many insurers apart, so the drawing gives each a number too. */
.tower-key { display: flex; flex-wrap: wrap; gap: 0.25rem 1rem; justify-content: center; margin: 0.5rem 0 0; padding: 0; font-size: 0.8125rem }
.tower-key > li { gap: 0.25rem; margin: 0 }
.key-mark { flex: none; min-width: 0.875rem; border-radius: 0.4375rem; box-shadow: inset 0 0 0 1px currentColor; font-size: 0.625rem; font-style: normal; font-weight: 600; line-height: 0.875rem; text-align: center; print-color-adjust: exact }
.key-mark::before { content: attr(data-mark) }

/* ## Signing in */

.sign-in { width: 100%; max-width: 24rem; margin-inline: auto }
.signed-out { visibility: hidden }
.sign-in-again { width: 26rem; border: 0; background: none; box-shadow: none }
.sign-in-again[open] { display: grid; gap: 1rem }
.sign-in-again > .row { order: -1 }
.sign-in-again::backdrop { background: var(--background) }
fieldset[name=code] { display: contents }

/* The picture over the sign-in form is a small tower. */
.mark { display: grid; grid: 2rem 1.5rem 1rem / repeat(10, 1fr); gap: 3px }
.mark > i { grid-column: span 4; border-radius: 2px }
.mark > :is(:nth-child(2), :nth-child(3)) { grid-column: span 6 }
.mark > :nth-child(5) { grid-column: span 3 }
.mark > :nth-child(6) { grid-column: span 7 }

/* ## The lists of people and of placements */

.people > li { column-gap: 0.75rem; align-items: center }

/* This bar shows the share of a tower that's placed. */
.placed { display: flex; width: 5rem; height: 0.5rem; overflow: hidden; border-radius: 2px; background: color-mix(in oklab, var(--destructive) 30%, var(--card)) }
.placed > i { background: var(--primary) }

/* ## A broker's placement */

.actions { --gap: 0.25rem }
.tower + .caps { margin-top: 1rem }

/* A draft's steps */
.step { display: flex; gap: 0.625rem; align-items: center }
.step > span { display: grid; place-items: center; width: 1.625rem; height: 1.625rem; border-radius: 50%; background: var(--muted); font-size: 0.875rem }
.step > .done { background: var(--primary); color: var(--primary-foreground) }

/* A draft's layers */
.layer-fields { display: grid; grid-template-columns: 1fr auto; align-items: center }
.amounts { display: grid; grid-template-columns: repeat(auto-fit, minmax(var(--amount-field), 1fr)); grid-area: 2 / 1 / auto / -1; gap: 0.5rem; align-items: start }

@media (width < 30rem) {
  .amounts { grid-template-columns: 1fr }
  .amounts label { grid-template-columns: 2.75rem 1fr; align-items: center }
  .amounts input { grid-column: 2 }
}

/* The panel, and adding to it */
.marked { display: flex; flex-wrap: wrap; gap: 0.125rem 0.5rem; align-items: center }
.invite { display: grid; grid-template-columns: minmax(0, 1fr) auto; gap: 0.5rem; align-items: start }
.invite > :is(small, .form-error) { grid-column: 1 / -1 }

/* In the search, a name is kept in a box of its own, so that none can cover or move the address. */
.account { display: grid; min-width: 0; max-width: 24rem; padding-block: 0.25rem; line-height: 1.25; text-align: start; white-space: normal }
.account > b { font-weight: 600 }
.account > small { display: -webkit-box; -webkit-box-orient: vertical; -webkit-line-clamp: 2; overflow: hidden }

/* The form for a further round */
.lot-fields { display: flex; flex-wrap: wrap; gap: 0.25rem 0.75rem; align-items: center }
.lot-fields > label { flex: 9 1 calc(var(--amount-field) + 2rem) }
.lot-fields > div { flex: 1 0 var(--amount-field); min-width: 0 }
.lot-fields small { display: block }

/* Each round's quotes. Their columns' widths are all in src/quote_table.stet. */
section > .round { margin-top: 2rem }
.round > h3 { font-size: 1rem; color: var(--primary-text) }
.round > :is(p, .caps) { margin-top: 0.5rem }
.round > .quotes { --gap: 0.25rem; margin-top: 1.25rem }
.quotes .status { white-space: normal }
.quotes th[aria-label=Outcome] { width: var(--outcome-width) }

/* ## An insurer's invitation */

/* A layer's card */
.layer { --gap: 0.625rem }
.layer > .outcome { font-size: 0.8125rem }
.figures + .outcome { margin-top: 0.25rem }
.figures.signed { padding-bottom: 0.625rem; border-bottom: 1px solid var(--border); color: var(--primary-text) }

/* The two shares in the form for a quote */
.pair { display: grid; grid-template-columns: 1fr 1fr; gap: 1rem }

/* ## Trying a loss */

.loss-controls { display: grid; grid-template-columns: var(--amount-field) minmax(0, 1fr); gap: 1rem; align-items: end }
.loss-controls > input { width: 100%; margin-bottom: 0.375rem }
.samples { --gap: 0.375rem }
.samples > [aria-pressed=true] { background: var(--primary); color: var(--primary-foreground) }
.balance { padding: 0.75rem 1rem; border-radius: var(--radius); background: var(--muted) }
.payers small { display: block; padding-inline-start: 1.25rem }

@media (width < 40rem) {
  .balance > div { display: flex; flex-basis: 100%; flex-wrap: wrap; column-gap: 0.5rem; justify-content: space-between; align-items: baseline }
  .payers small { padding-inline-start: 0 }
}
