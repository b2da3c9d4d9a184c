.thumbnail {
  flex: none;
  width: 7.5rem;
  height: auto;
  margin-block: 0.25rem;
  border-radius: 4px;
  background: var(--paper);
  box-shadow: 0 0 0 1px #8884;
}

/* At a tenth of their size, lines have to be bolder to show, and words are too small to read. */
.scaffolding { fill: none; stroke: #a3adb8; stroke-width: 3 }
.thumbnail :global(.ink) { stroke-width: 22 }
.thumbnail :global(.clearing > path) { stroke-width: 8 }
.thumbnail :global(text) { display: none }
