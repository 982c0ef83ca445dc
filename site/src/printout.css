.print-tools { margin-bottom: 0.9rem }
.pages { display: flex; flex-wrap: wrap; gap: 1.25rem; justify-content: center }

/* Everything on a sheet is sized by the sheet's width, so the preview is like the paper. */
.paper-sheet {
  container-type: inline-size;
  flex: 1 1 36rem;
  max-width: 60rem;
  background: #fff;
  color: var(--ink);
}

.print-area { display: grid; gap: 1.5cqi; align-content: center; min-height: 70cqi; padding: 3cqi; font-size: 1.8cqi; line-height: 1.35 }
h2 { margin: 0; font-size: 4cqi; line-height: 1.1; text-align: center }
svg { display: block; width: 100% }
ol { display: grid; grid-template-columns: repeat(3, 1fr); gap: 5cqi; margin: 0; padding: 0 3cqi 0 5cqi }
li { margin: 0 }

.secret { display: grid; grid-template-columns: 3fr 2fr; gap: 2.5cqi; align-items: center }
.secret :global(p) { margin: 0 0 0.8cqi }

@media print {
  .print-tools { display: none }
  .pages { display: block; padding: 0; background: none }
  .paper-sheet { width: 245mm; max-width: 100%; margin-inline: auto; break-inside: avoid }
  .paper-sheet + .paper-sheet { break-before: page }
  .print-area { padding: 0 }
}
