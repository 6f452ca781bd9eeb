fieldset { display: grid; gap: 0.5rem; min-width: 0; outline: none; }
p { margin: 0; }
.link { justify-self: start; }

.clause {
  display: grid;
  grid-template-columns: 9rem 8rem minmax(0, 1fr) auto;
  align-items: start;
  gap: 0.4rem;
}

select, input { width: 100%; }

@media (width < 34rem) {
  .clause { grid-template-columns: minmax(0, 1fr) minmax(0, 1fr) auto; }
  .operand { grid-area: 2 / 1 / 3 / 3; }
}
