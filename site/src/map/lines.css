path { fill: none }

.shot { stroke: var(--shot); stroke-width: calc(1.5px * var(--mark, 1)) }
.leg { stroke: var(--ink); stroke-width: calc(3px * var(--mark, 1)) }

.blocked, .beyond, .too-far { stroke: var(--fault) }
.beyond { stroke-dasharray: 0.1 calc(6px * var(--mark, 1)); stroke-linecap: round }
.too-far { stroke-dasharray: calc(8px * var(--mark, 1)) }

.strike path { stroke: var(--fault); stroke-width: 3.2; stroke-linecap: round; scale: var(--mark, 1) }
.strike .halo { stroke: var(--paper); stroke-width: 7 }

.key { display: flex; flex-wrap: wrap; gap: 0.2rem 1.25rem; margin: 0; padding: 0; list-style: none }
.key li { display: flex; align-items: center; gap: 0.4rem; margin: 0 }
.key svg { width: 2.2rem }
.control { fill: var(--ink) }

@media screen and (max-width: 44rem) {
  .key { display: grid; grid-template-columns: auto auto; gap: 0.1rem 0.4rem; font-size: 0.7rem }
  .key svg { width: 1.4rem; --mark: 1.4 }
}
