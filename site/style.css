@import "stet/look";

@palette { color: #3f6b4a; gray: warm; buttons: ink }

/* The page is ink on paper. Red is kept for what needs mending, and green for passes saved. */
:root {
  --background: light-dark(#fcfaf5, #191714);
  --ink: var(--foreground);
  --faint: var(--muted-foreground);
  --hairline-color: light-dark(#d8d1c1, #3f3a32);
  --hairline: 1px solid var(--hairline-color);
  --rule: 1px solid var(--ink);
  --wash: light-dark(#f2eee2, #26231e);
  --red: light-dark(#a82f18, #ff9c85);
  --green: light-dark(#2b6139, #8fd3a0);
  --font-sans: Charter, "Bitstream Charter", "Iowan Old Style", Cambria, "Liberation Serif", serif;
  --font-heading: var(--font-sans);
  --font-size: 1rem;
  --radius: 2px;
  font-variant-numeric: lining-nums tabular-nums;
}

h2 {
  font-size: 1.25rem;
  letter-spacing: 0;
}

.caption {
  color: var(--faint);
  font-size: 0.72rem;
  font-weight: 400;
  letter-spacing: 0.1em;
  line-height: 1.75rem;
  text-transform: uppercase;
}

h2.caption {
  margin: 0;
  border-bottom: var(--rule);
}

.flag {
  color: var(--red);
  font-weight: 700;
}

@page { margin: 14mm; }

@media print {
  :root { --background: white; --hairline-color: #aaa; }
}
