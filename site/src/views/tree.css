.outline {
  --buttons-width: 4.4rem;
  --indent: 1.75rem;
  --gutter: 1.4rem;
  container-type: inline-size;
}

.outline :global(.tree) {
  padding: 0;
  overflow: visible;
  background: none;
  color: inherit;
  font: inherit;
}

/* A hairline runs down from each branch above the row. The widget indents by 16px a level itself. */
.outline :global(.tree-row) {
  position: relative;
  height: 2.65rem;
  padding: 0 var(--buttons-width) 0 calc(var(--gutter) + var(--depth) * (var(--indent) - 16px));
  border-bottom: var(--hairline);
  border-radius: 0;
  background: repeating-linear-gradient(to right, var(--hairline-color) 0 1px, transparent 1px var(--indent))
    calc(var(--gutter) + 0.8rem) 0 / calc(var(--depth) * var(--indent)) 100% no-repeat border-box;
  color: inherit;
  font-weight: 400;
  cursor: grab;
  scroll-margin-top: 3rem;
}

.outline :global(.tree-row:is(:hover, [aria-selected="true"].is-current)) { background-color: var(--wash); }
.outline :global(.tree-row:has(.left-over)) { cursor: default; }
.outline :global(.tree-arrow) { margin-inline-start: 0; }
.outline :global(.tree-buttons) { position: absolute; right: 0; gap: 0; }
.outline :global(.is-current .tree-buttons) { display: flex; visibility: visible; }

/* This is the line that shows where a dragged branch will land. */
.outline :global(.tree-row)::before, .outline :global(.tree-row)::after {
  margin-inline-start: var(--gutter);
}

.outline :global(.tree-buttons button) { width: 2rem; height: 2rem; background: none; color: var(--faint); }
.outline :global(.tree-text) { white-space: nowrap; }

@media (width < 34rem) {
  .outline { --buttons-width: 2rem; --indent: 16px; --gutter: 1.2rem; }
  .outline :global(.tree-buttons .edit) { display: none; }
}

@container (width < 32rem) {
  .outline :global(.tree-row) { height: 4.1rem; }
}

.news {
  position: sticky;
  top: 0;
  z-index: 2;
  min-height: 2.5rem;
  margin: 0;
  padding-block: 0.5rem;
  background: var(--background);
}

.additions { padding-top: 0.6rem; }
.additions p { flex-basis: 100%; margin: 0.6rem 0 0; }
