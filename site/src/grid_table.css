.scroller {
  overflow: auto; border: 1px solid var(--border); border-radius: var(--radius);
  /* These keep the focused cell clear of the headings that stay in view. */
  scroll-padding: 7rem 0 3.25rem 14rem;
}
@media screen { .scroller { max-height: max(24rem, 100dvh - 10.25rem) } }

table { width: 100%; border-collapse: separate; border-spacing: 0; font-size: 0.8125rem; font-variant-numeric: tabular-nums; print-color-adjust: exact }
th, td { height: 1.875rem; padding: 0 0.25rem; border: 0; border-bottom: 1px solid var(--border); background-color: var(--background); color: var(--foreground); vertical-align: middle; white-space: nowrap }
small { font-size: 0.6875rem; font-weight: 400; color: var(--muted-foreground) }
thead { position: sticky; top: 0; z-index: 2 }
tfoot { position: sticky; bottom: 0; z-index: 2 }
thead th, tfoot th, tfoot td { padding-block: 0.375rem; background-color: var(--muted); line-height: 1.3 }
thead th { vertical-align: bottom; border-bottom-color: var(--input) }
tfoot th, tfoot td { border-top: 1px solid var(--input); border-bottom: 0 }
th.crossed { background-color: var(--selected) }

.person { position: sticky; left: 0; z-index: 1; width: 1%; padding-inline: 0.75rem; text-align: start; font-size: inherit; font-weight: 500 }
.person small { margin-inline-start: 0.125rem }
.load { width: 3.5rem; min-width: 3.5rem; padding-inline-end: 0.75rem; font-size: 0.75rem; line-height: 1.3 }
.load :global(.load-bar) { height: 0.25rem }

.panel, .cell, .reserve { min-width: 4rem; border-inline-start: 1px solid var(--border); text-align: center }
.starts-day { border-inline-start-color: var(--input) }
.panel > *, .reserve > * { display: block }
.panel strong { font-family: var(--font-heading); font-size: 1rem; white-space: normal }
.panel .places { display: flex; justify-content: center; gap: 2px; margin-top: 0.25rem }
.places :global(.duty) { width: 1.05rem; height: 1.05rem; border-radius: 3px; font-size: 0.625rem }

/* It's the empty places that need her attention, so the filled ones fade back. */
.places :global(.duty:not(.unfilled)) { border-color: transparent; background: var(--accent); color: var(--muted-foreground) }
.places :global(.duty.unfilled) { border-color: var(--destructive); background: var(--destructive-soft); color: var(--destructive) }

.cell { cursor: cell; line-height: 0 }
.cell:hover { background-color: var(--muted) }
.cell[aria-selected=true] { background-color: var(--selected); outline: 2px solid var(--ring); outline-offset: -2px }
.offers { display: inline-flex; gap: 2px; vertical-align: middle }
.offers :global(.duty) { width: 1.05rem; height: 1.05rem; border: 1px dashed var(--duty); border-radius: 3px; color: var(--duty); font-size: 0.625rem }
.engaged { background-image: repeating-linear-gradient(135deg, var(--accent) 0 1.5px, transparent 1.5px 6px) }

.reserve.tight { background-color: var(--warning-soft); color: var(--warning) }
.reserve.short { background-color: var(--destructive-soft); color: var(--destructive) }

.mark { display: inline-grid; place-items: center; width: 1.5rem; height: 1.5rem; border-radius: 5px; color: var(--muted-foreground) }
.cell :global(.duty), .mark { vertical-align: middle }
.mark :global(svg) { width: 1rem; height: 1rem }
.free::before { content: ""; width: 5px; height: 5px; border-radius: 50%; background: var(--success-mark) }
.needed { background: var(--warning-soft); color: var(--warning) }
.knows { background: var(--destructive-soft); color: var(--destructive) }

.legend { display: flex; flex-wrap: wrap; gap: 0.25rem 0.875rem; margin: 0; padding: 0; list-style: none; font-size: 0.75rem; color: var(--muted-foreground) }
.legend li { display: flex; align-items: center; gap: 0.25rem }
.legend .mark, .legend :global(.duty) { width: 1.15rem; height: 1.15rem; font-size: 0.625rem }

@media (max-width: 40rem) {
  .scroller { max-height: 55dvh; scroll-padding-left: 9rem }
  .person small { display: none }
}
