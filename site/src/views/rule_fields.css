fieldset { display: grid; gap: 0.5rem; min-width: 0; outline: none; }
p { margin: 0; }
.link { justify-self: start; }

.clause {
  display: grid;
  grid-template-columns: 9rem 8rem minmax(0, 1fr) auto;
  align-items: start;
  gap: 0.4rem;
}

.with-subject { grid-template-columns: 6.25rem 7.5rem 8rem minmax(0, 1fr) auto; }

/* "Is in a pair" is a whole condition, so it has its row to itself. */
.subject:has(+ button) { grid-column: 1 / -2; }

select, input { width: 100%; }

@media (width < 34rem) {
  .clause { grid-template-columns: minmax(0, 1fr) minmax(0, 1fr) auto; }
  .operand { grid-area: 2 / 1 / 3 / 3; }
  .with-subject .operand { grid-area: 2 / 2 / 3 / 4; }
  .with-subject > button { grid-area: 1 / 3; }
}
