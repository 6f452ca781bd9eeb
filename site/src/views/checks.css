ul { margin: 0; padding: 0; list-style: none; }

li {
  margin: 0;
  padding: 0.3rem 0;
  border-bottom: var(--hairline);
  font-size: 0.94rem;
  line-height: 1.3;
  break-inside: avoid;
}
