.page {
  max-width: 84rem;
  margin-inline: auto;
  padding: 0.75rem clamp(0.75rem, 3vw, 2.25rem) 4rem;
}

header {
  display: flex;
  flex-wrap: wrap;
  align-items: end;
  gap: 0.25rem 2rem;
  border-bottom: var(--rule);
}

hgroup { flex: 1 1 18rem; gap: 0; padding-bottom: 0.6rem; }
hgroup p { margin: 0; }
h1 { font-size: 1.9rem; font-weight: 400; line-height: 1.1; overflow-wrap: anywhere; }
.tools { display: flex; gap: 0.25rem; padding-bottom: 0.5rem; }

.desk {
  display: grid;
  grid-template: "outline score" auto "outline side" 1fr / minmax(0, 1fr) 20rem;
  column-gap: 2.25rem;
}

.desk > :global(.outline) { grid-area: outline; }
.desk > :global(.score) { grid-area: score; padding-top: 0.9rem; }
aside { grid-area: side; display: grid; align-content: start; gap: 1rem; padding-top: 1rem; }
.pairs { margin: 0.4rem 0 0 -0.5rem; }

@media (width < 62rem) {
  .desk { grid-template: "score" "outline" "side" / minmax(0, 1fr); }
}

@media (width < 40rem) {
  header > :global([role="tablist"]) { order: 1; width: 100%; }
  .tools { flex-wrap: wrap; }
}

.paper { display: none; }

@media print {
  .page { padding: 0; }
  .paper { display: block; }
  main, .tools, header > :global([role="tablist"]) { display: none; }
}
