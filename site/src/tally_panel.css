.tally :global(:is(th, tr:not(:hover), tr:not(:hover) > td)) { background: var(--card) }

.part { display: flex; align-items: center; gap: 0.5rem; white-space: nowrap }

.part svg {
  flex: none;
  width: 2.25rem;
  height: 1.125rem;
  border-radius: 4px;
  background: var(--paper);
}

.tally :global(:is(th, td)) { padding: 0.3rem 0.25rem; height: auto }

dl { display: flex; justify-content: space-between; margin: 0.75rem 0.25rem 0 }
dt { font-size: 0.8rem; color: var(--muted-foreground) }
dd { margin: 0; font-size: 1.2rem; font-weight: 700; font-variant-numeric: tabular-nums }
dl div:last-child { text-align: end }
