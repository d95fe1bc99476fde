.tower {
  display: flex;
  flex-direction: column;
  min-height: clamp(24rem, 100dvh - 22rem, 38rem);
  margin: 0.5rem 0 0;
  font-size: 0.8125rem;
  font-variant-numeric: tabular-nums;
  print-color-adjust: exact;
}

.band, .ground, .overflow { display: grid; grid-template-columns: var(--levels) minmax(0, 1fr) max(7rem, var(--captions)); column-gap: 0.625rem }
.band { flex-basis: 0 }

/* A level names the line along the top of its band. */
.level { align-self: start; justify-self: end; translate: 0 -50%; color: var(--muted-foreground); white-space: nowrap }

.bar { position: relative; isolation: isolate; display: flex; min-height: 2.75rem; border-top: 3px solid var(--card) }
.caption { display: grid; align-content: center; padding-top: 3px; line-height: 1.25 }
.caption small { color: var(--muted-foreground); font-size: inherit }
figcaption { margin-top: 0.75rem; color: var(--muted-foreground); font-size: 0.75rem; text-align: center }
.ruler { display: flex; justify-content: space-between; padding-top: 0.25rem; border-top: 2px solid var(--foreground); color: var(--muted-foreground); font-size: 0.75rem }

.tower :global(.block) {
  position: relative;
  display: flex;
  flex-direction: column;
  align-items: center;
  justify-content: center;
  flex: none;
  width: 100%;
  overflow: hidden;
  box-shadow: inset -1px 0 var(--card);
  line-height: 1.25;
}

.block > b { max-width: 100%; padding-inline: 0.25rem; overflow: hidden; font-weight: 600; text-overflow: ellipsis; white-space: nowrap }

/* A clipped 7.5% would read as .5%. */
.block > span { max-width: 100%; overflow: hidden; text-overflow: ellipsis }
.tall .block:not(.narrow-block) > b { text-align: center; white-space: normal }

/* A band grows to fit the words that are turned on end, so a long label is cut. */
.block.narrow-block { writing-mode: vertical-rl; padding-inline: 0.25rem; font-size: 0.75rem }
.block.narrow-block > b { max-width: none; max-height: 4.75rem; padding: 0 }
.block.narrow-block > span { flex: none; max-width: none }
.block.one-line { flex-direction: row; gap: 0.25rem; line-height: 1.1 }
.block > .key-mark { writing-mode: horizontal-tb }
.block:not(.one-line) > .key-mark { position: absolute; top: 0.125rem; left: 0.125rem }
.block:not(.one-line):has(.key-mark) { padding-top: 1rem; padding-bottom: 0.25rem }

/* The words stay in front of the loss's line. */
.block > :is(b, span):not(.sr-only) { z-index: 2; background-color: inherit }
.block > .key-mark { z-index: 2 }

.tower :global(.vacant) { border: 1px dashed var(--primary-text); background: color-mix(in oklab, var(--primary) 7%, var(--card)); box-shadow: none; color: var(--primary-text) }

/* Long levels leave a narrow bar, in which the amount to place is set smaller so that it fits. */
.bar:has(> .vacant) { container-type: inline-size }
.bar > .vacant { font-size: min(1em, 7.5cqi); text-align: center }

.tower :global(.sealed) { flex: 1; flex-direction: row; gap: 0.375rem; width: auto; color: var(--primary-text); background: color-mix(in oklab, var(--primary) 10%, var(--card)) }
.retained { background: var(--muted); color: var(--muted-foreground) }

.tower :global(.gap) {
  background: repeating-linear-gradient(135deg, light-dark(#fdeceb, #3b1c1e) 0 6px, light-dark(#f8cfcc, #55252a) 6px 9px);
  color: light-dark(#9f1d1d, #ffc2bd);
}

.unreached { position: absolute; z-index: 3; inset: 0 0 auto; background: color-mix(in oklab, var(--card) 68%, transparent); pointer-events: none }
.loss-line { position: absolute; z-index: 1; inset: 0 -0.375rem auto; border-top: 2px solid var(--foreground) }
.loss-label { display: flex; gap: 0.5rem; align-items: center; align-self: center; margin: 0 0 0.75rem; font-weight: 600 }
.loss-label::before { content: ""; width: 1.5rem; border-top: 2px solid var(--foreground) }

/* The part of a loss that's above the tower isn't drawn to scale. */
.overflow { height: 2.5rem; padding-top: 1rem }
.overflow > .bar { grid-column: 2; min-height: 0; background: var(--muted) }

@media (width < 40rem) {
  .band, .ground, .overflow { grid-template-columns: var(--levels) minmax(0, 1fr) }
  .caption { display: none }
}
