.fault { --tone: var(--fault) }
.warning { --tone: #43603a }
.tip { --tone: var(--shot) }

.annotations { pointer-events: none }
.arrow { fill: none; stroke: var(--ink); stroke-width: 1.1 }
.leader { marker-end: url(#arrowhead) }

rect { fill: #fffdf8; fill-opacity: 0.9; stroke: #b9b1a0; stroke-width: 0.8 }
text { font-size: 14.5px; fill: var(--ink) }
.title { font-weight: 700; fill: var(--tone) }

.more-notes { margin: 0.15rem 0 0; font-weight: 700; color: var(--ink) }

.note-list { display: grid; gap: 0.35rem; margin: 0; padding: 0; font-size: 0.85rem; line-height: 1.35; list-style: none }
.note-list li { margin: 0; color: var(--ink) }
.note-list b { color: var(--tone) }

@media screen and (max-width: 44rem) {
  .annotations, .more-notes { display: none }
}

@media not (max-width: 44rem) {
  .note-list { position: absolute; width: 1px; height: 1px; overflow: hidden; clip-path: inset(50%) }
}
