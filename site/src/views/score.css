p { margin: 0; }
.figure { font-size: 1.25rem; line-height: 1.1; }
.figure strong { font-size: 3.6rem; font-weight: 400; letter-spacing: -0.02em; }

.rival {
  display: flex;
  align-items: center;
  justify-content: space-between;
  gap: 1rem;
  min-height: 2.6rem;
  margin-top: 0.5rem;
  outline: none;
  line-height: 1.3;
}

.rival button { flex: none; }
.rival b, .unbeaten { color: var(--green); }
