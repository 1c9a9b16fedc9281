/* The real switch lies unseen over both halves, and a dark slab slides to the chosen one. */
.season-switch {
  position: relative;
  display: grid;
  grid-template-columns: 1fr 1fr;
  gap: 0;
  width: 100%;
  border: 1px solid var(--ink);
  isolation: isolate;
}
.season-switch input { position: absolute; inset: 0; z-index: 1; width: 100%; height: 100%; margin: 0; border-radius: 0; opacity: 0; cursor: pointer }
.season-switch::before { content: ""; position: absolute; inset: 2px 50% 2px 2px; z-index: -1; background: var(--ink); transition: inset 0.2s, background 0.2s }
.season-switch:has(:checked)::before { inset: 2px 2px 2px 50%; background: #43603a }
.season-switch:has(:focus-visible) { outline: 2px solid var(--shot); outline-offset: 2px }
.season-switch span { display: grid; grid-template-columns: auto auto; place-content: center; align-items: center; column-gap: 0.6rem; padding: 0.55rem 0; line-height: 1.2; transition: color 0.2s }
.season-switch :global(svg) { grid-row: span 2; width: 1.25rem; height: 1.25rem }
.season-switch small { color: inherit; font-weight: 400 }
.season-switch :not(:checked) + .off, .season-switch :checked ~ .on { color: var(--paper) }

.range { display: grid; grid-template-columns: 1fr auto; gap: 0.15rem; align-items: baseline }
.range label, .range output { font-weight: 700; font-variant-numeric: tabular-nums }
.range input, .range small { grid-column: span 2; width: 100%; margin: 0; color: var(--faint-ink); accent-color: var(--ink) }
