.form-dialog {
  width: min(40rem, 100vw - 1rem);
  max-width: none;
  background: var(--background);
}

.extra { margin-right: auto; }
