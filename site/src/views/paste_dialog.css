textarea {
  height: 13rem;
  field-sizing: fixed;
  font: 0.85rem/1.4 ui-monospace, monospace;
  white-space: pre;
}
