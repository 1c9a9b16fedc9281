/* The tables go in pairs, so there are never more than two across. */
.field-book { display: grid; grid-template-columns: repeat(auto-fit, minmax(clamp(40%, 30rem, 100%), 1fr)); gap: 0.9rem 2.5rem; margin-top: 1.5rem; padding-top: 0.75rem; border-top: 3px double var(--ink) }
header, .method { grid-column: 1 / -1 }
header { display: flex; justify-content: space-between; align-items: center }
header h2 { font-size: 1.5rem }
h3 { margin: 0; padding-bottom: 0.4rem; border-bottom: 1px solid var(--ink); font: 700 0.75rem var(--font-sans); letter-spacing: 0.08em; text-transform: uppercase }

/* The cells are tight and may wrap, so that a phone has room for both seasons. */
.field-book { --background: var(--paper); --card: var(--paper) }
.field-book :global(td) { height: auto; padding-block: 0.4rem; white-space: normal }

@media screen and (max-width: 44rem) {
  .field-book :global(:is(th, td)) { padding-inline: 0.25rem; font-size: 0.78rem }
  .field-book :global(th svg) { display: none }

  /* A rule parts the columns. A number ends at its cell's edge, so the words after it stand off. */
  .field-book :global(:is(th, td) + :is(th, td)) { border-inline-start: 1px solid var(--rule) }
  .field-book :global(.numeric) { padding-inline-end: 0.45rem }
  .field-book :global(.numeric + :not(.numeric)) { padding-inline-start: 0.45rem }
}

.fault { font-weight: 700; color: var(--fault) }
.method { max-width: 48rem; margin: 0; font-size: 0.8rem; color: var(--faint-ink) }

@media print {
  button { display: none }

  /* The unseen sorting arrows would push a heading away from its numbers. */
  .field-book :global(th svg) { display: none }
  header { break-after: avoid }
  .field-book > div { break-inside: avoid }
}
