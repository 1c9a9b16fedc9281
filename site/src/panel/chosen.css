form { display: grid; grid-template-columns: repeat(3, minmax(0, 1fr)); gap: 0 0.35rem }
label { gap: 0.1rem; margin: 0; font-size: 0.8rem }
input { width: 100%; font-variant-numeric: tabular-nums }
button { align-self: end; width: 100%; padding-inline: 0.4rem; white-space: nowrap }

form p { grid-column: 1 / -1; color: var(--fault) }
form p:not(:empty) { margin-top: 0.35rem }
