.crew { max-width: 46rem; margin-inline: auto; overflow-wrap: anywhere; }
.crew h2.caption { margin-top: 1rem; break-after: avoid; }
.totals { margin: 0; padding-top: 0.6rem; font-size: 1.1rem; }
ol, ul, li { margin: 0; padding: 0; list-style: none; }

ol > li {
  display: grid;
  grid-template-columns: 2.75rem minmax(0, 1fr) min(9rem, 28%);
  gap: 0.25rem;
  padding-block: 0.22rem;
  border-bottom: var(--hairline);
  line-height: 1.2;
  break-inside: avoid;
}

.order { display: grid; }
.held { font-size: 0.84rem; }

/* Each sort has a box for the crew to tick. */
.tick:not(:empty)::before {
  content: "";
  display: inline-block;
  width: 0.75rem;
  height: 0.75rem;
  margin-right: 0.4rem;
  border: var(--rule);
}

.pen-tags { padding-block: 0.5rem; border-bottom: var(--hairline); break-inside: avoid; }
h3 { display: flex; justify-content: space-between; margin: 0 0 0.2rem; font-size: 1rem; }

ul {
  display: flex;
  flex-wrap: wrap;
  font-size: 0.94rem;
}

ul > li { min-width: 3.5rem; padding-right: 0.75rem; }

/* Pairs would run into their neighbors, so a pen that has any is ruled in columns. */
ul:has(.pair) { display: block; columns: 8.5rem; column-gap: 1.25rem; column-rule: var(--hairline); }
ul:has(.pair) > li { padding: 0 0 0 1rem; text-indent: -1rem; overflow-wrap: anywhere; break-inside: avoid; }

.by-tag p { margin: 0; padding-block: 0.5rem; font-size: 1.1rem; break-after: avoid; }
.by-tag ul { display: block; columns: 9rem; column-gap: 1.25rem; column-rule: var(--hairline); }
.by-tag ul.long-names { columns: 13rem; }

/* A long name wraps beside its tag, or under a long one, and never into the next column. */
.by-tag li {
  display: flex;
  flex-wrap: wrap;
  column-gap: 0.3rem;
  padding: 0.2rem 0;
  border-top: var(--hairline);
  line-height: 1.2;
  break-inside: avoid;
}

.by-tag li > b { min-width: 2.1rem; }
.by-tag li > span { flex: 1 1 6rem; padding-left: 1.25em; text-indent: -1.25em; }

@media print {
  .crew { max-width: none; }
  .tally, .by-tag { break-before: page; }
}
