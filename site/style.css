@import "stet/look";

@palette { color: #1f5f8b; gray: warm; buttons: ink }

:root {
  --paper: #faf7f0;
  --ink: #1f1d1a;
  --faint-ink: #5f594e;
  --rule: #d5cebf;
  --shot: #1f5f8b;
  --fault: #b8271c;
  --building: #988f84;
  --hedge: #60775f;
  --radius: 2px;
  --font-heading: Georgia, "Iowan Old Style", "Times New Roman", "Liberation Serif", serif;
  --font-sans: "Helvetica Neue", Arial, "Liberation Sans", sans-serif;
}

.winter {
  --surroundings: #e7e4dc;
  --parcel: #f3f0e8;
  --field: #ece6d8;
  --water: #d9e4e7;
  --stand: #e5ded0;
  --stand-edge: #a99d89;
  --stand-dashes: 3 4;
  --leaves: 0;
}

.summer {
  --surroundings: #dfe1cf;
  --parcel: #e9ecd6;
  --field: #e7e2bf;
  --water: #bfd6db;
  --stand: #869c70;
  --stand-edge: #6c8257;
  --stand-dashes: none;
  --leaves: 1;
}

html, body { background: var(--paper) }

/* A short window gets a narrower page, so that the headline and the whole map show together. */
main { max-width: clamp(70rem, 150vh + 6rem, 100rem); margin: 0 auto; padding: 0.75rem clamp(0.75rem, 2.5vw, 2rem) 3rem; color: var(--ink); background: none }

.masthead {
  display: flex;
  flex-wrap: wrap;
  justify-content: space-between;
  column-gap: 1rem;
  margin: 0;
  padding-bottom: 0.35rem;
  border-bottom: 3px double var(--ink);
  font-size: 0.72rem;
  letter-spacing: 0.1em;
  text-transform: uppercase;
}

/* These keep room for their longest wording, so that the map never shifts under a drag. */
hgroup { display: block; margin: 0.9rem 0 }
h1 { margin: 0; font: 700 clamp(1.4rem, min(3.1vw, 5vh), 2.6rem) / 1.15 var(--font-heading); letter-spacing: -0.01em }
.deck { margin: 0.25rem 0 0; font: clamp(0.95rem, 1.7vw, 1.2rem) / 1.3 var(--font-heading); color: var(--faint-ink) }
.deck.open { color: var(--fault) }

.spread { display: grid; grid-template-columns: minmax(0, 1fr) 19rem; gap: 1.5rem; align-items: start }
figure { margin: 0 }
figcaption { display: grid; align-items: center; min-height: 2rem; margin: 0.35rem 7.5rem 0 0; font-size: 0.8rem; color: var(--faint-ink) }
aside { display: grid; gap: 0.9rem }
aside section { display: grid; gap: 0.45rem; padding-top: 0.6rem; border-top: 1px solid var(--ink) }
aside p { margin: 0; font-size: 0.85rem; line-height: 1.35; color: var(--faint-ink) }
h2 { margin: 0; font: 700 1.15rem / 1.2 var(--font-heading) }

.buttons { display: flex; gap: 0.35rem }
.buttons button { flex: 1; padding-inline: 0.4rem; white-space: nowrap }

@media (max-width: 60rem) {
  .spread { grid-template-columns: minmax(0, 1fr); gap: 0.75rem }
  aside { grid-template-columns: 1fr 1fr; column-gap: 1.5rem; align-items: start }
}

@media screen and (max-width: 44rem) {
  aside { grid-template-columns: minmax(0, 1fr) }
  h1, .deck { min-height: 2lh }
  h1 { font-size: min(1.5rem, 5.6vw); line-height: 1.625rem }
  .deck { line-height: 1.25rem }
}

@media print {
  html, body { background: none }
  .spread { display: block }
  aside, .view-caption, .zoomable-buttons { display: none }
}
