.no-plan { color: var(--fault) }
