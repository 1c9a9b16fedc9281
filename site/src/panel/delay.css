.insets { display: grid; grid-template-columns: 1fr 1fr; gap: 0.5rem }
.inset svg { display: block; width: 100%; background: var(--surroundings); --mark: 3.6 }
.inset figcaption { display: grid; margin: 0.25rem 0 0; font-size: 0.72rem; line-height: 1.3 }
.inset b { color: var(--ink); text-transform: capitalize }
.failing span { color: var(--fault) }

.parcel { fill: var(--parcel) }
.building { fill: var(--building) }
.hedge { fill: var(--hedge) }
.trees { fill: var(--stand) }

circle { fill: var(--shot) }
.missed { fill: var(--paper); stroke: var(--fault); stroke-width: 14 }
