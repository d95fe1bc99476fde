.tower {
  display: flex;
  flex-direction: column;
  min-height: clamp(24rem, 100dvh - 22rem, 38rem);
  margin: 0.5rem 0 0;
  font-size: 0.8125rem;
  font-variant-numeric: tabular-nums;
  print-color-adjust: exact;
}

.band, .ground, .overflow { display: grid; grid-template-columns: var(--levels) minmax(0, 1fr) 7rem; column-gap: 0.625rem }
.band { flex-basis: 0 }

/* A level names the line along the top of its band. */
.level { align-self: start; justify-self: end; translate: 0 -50%; color: var(--muted-foreground); white-space: nowrap }

.bar { position: relative; display: flex; min-height: 2.75rem; border-top: 3px solid var(--card) }
.caption { display: grid; align-content: center; padding-top: 3px; line-height: 1.25 }
.caption small { color: var(--muted-foreground) }
figcaption { margin-top: 0.75rem; color: var(--muted-foreground); font-size: 0.75rem; text-align: center }
.ruler { display: flex; justify-content: space-between; padding-top: 0.25rem; border-top: 2px solid var(--foreground); color: var(--muted-foreground); font-size: 0.75rem }

.tower :global(.block) {
  display: flex;
  flex-direction: column;
  align-items: center;
  justify-content: center;
  flex: none;
  width: 100%;
  overflow: hidden;
  box-shadow: inset -1px 0 var(--card);
  line-height: 1.25;
}

.block > b { max-width: 100%; padding-inline: 0.25rem; overflow: hidden; font-weight: 600; text-overflow: ellipsis; white-space: nowrap }

/* A clipped 7.5% would read as .5%. */
.block > span { max-width: 100%; overflow: hidden; text-overflow: ellipsis }
.tall .block > b { text-align: center; white-space: normal }

.tower :global(.vacant) { border: 1px dashed var(--primary-text); background: color-mix(in oklab, var(--primary) 7%, var(--card)); box-shadow: none; color: var(--primary-text) }
.tower :global(.sealed) { flex: 1; flex-direction: row; gap: 0.375rem; width: auto; color: var(--primary-text); background: color-mix(in oklab, var(--primary) 10%, var(--card)) }
.retained { background: var(--muted); color: var(--muted-foreground) }

.tower :global(.gap) {
  background: repeating-linear-gradient(135deg, light-dark(#fdeceb, #3b1c1e) 0 6px, light-dark(#f8cfcc, #55252a) 6px 9px);
  color: light-dark(#9f1d1d, #ffc2bd);
}

.unreached { position: absolute; inset: 0 0 auto; background: color-mix(in oklab, var(--card) 68%, transparent); pointer-events: none }
.loss-line { position: absolute; z-index: 1; inset: auto 0 0; border-bottom: 2px solid var(--foreground) }
.loss-line > b { position: absolute; inset: auto 0 0 auto; padding: 0 0.375rem; border-radius: 4px 4px 0 0; background: var(--foreground); color: var(--background); font-size: 0.75rem; white-space: nowrap }

/* The part of a loss that's above the tower isn't drawn to scale. */
.overflow { height: 2.5rem; padding-top: 1rem }
.overflow > .bar { grid-column: 2; min-height: 0; background: var(--muted) }
.overflow .loss-line { inset: 0 0 auto }

@media (width < 40rem) {
  .band, .ground, .overflow { grid-template-columns: var(--levels) minmax(0, 1fr) }
  .caption { display: none }
}
