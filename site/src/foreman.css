.footnotes {
  grid-area: report;
  display: flex;
  flex-wrap: wrap;
  justify-content: space-between;
  align-content: start;
  gap: 0 1rem;
}

.footnotes p { margin: 0 }
.footnotes .alert { flex-basis: 100%; margin-bottom: 0.375rem; padding-block: 0.375rem }
.report { font-weight: 600 }

.crew { display: grid; gap: 0.625rem }
.crew h2 { margin-bottom: 0 }
progress { width: 100% }
.segmented, .orders { display: flex; width: 100% }
.orders { gap: 0.5rem }
button { flex: auto; padding-inline: 0.5rem }
