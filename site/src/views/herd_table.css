.herd > p { margin: 0; padding-block: 0.5rem 0.75rem; }

.cells {
  display: grid;
  grid-template-columns: repeat(auto-fill, minmax(8rem, 1fr));
  gap: 0.75rem;
}

input { width: 100%; }
