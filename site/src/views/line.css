.line {
  display: grid;
  flex: 1;
  grid-template:
    "words pen      head bar passes"
    "note  overfull .    .   ." / minmax(0, 1fr) 7.5rem 2.75rem 8.5rem 3.25rem;
  align-items: center;
  column-gap: 0.9rem;
  min-width: 0;
  font-size: 1rem;
  line-height: 1.2;
}

.words, .note, .pen {
  overflow: hidden;
  text-overflow: ellipsis;
}

.words { grid-area: words; }
.note { grid-area: note; color: var(--faint); }
.pen { grid-area: pen; }
.overfull { grid-area: overfull; padding-left: 1.25rem; }
.head { grid-area: head; text-align: right; }
.passes { grid-area: passes; text-align: right; }
.bar { grid-area: bar; white-space: nowrap; }
.name, .fork .head { font-weight: 700; }
.from { font-style: italic; }
.left-over .name { font-style: italic; font-weight: 400; }
small { font-size: 0.84rem; }

.step {
  position: absolute;
  left: 0;
  width: 1.2rem;
  color: var(--faint);
  font-size: 0.84rem;
  text-align: right;
}

.caption, .whole { padding-right: var(--buttons-width, 0); }
:is(.caption, .whole) > * { grid-row: 1 / -1; }
.caption { border-bottom: var(--rule); font-size: 0.72rem; line-height: 1.75rem; }
.whole { padding-block: 0.55rem; border-bottom: var(--hairline); font-weight: 700; }

svg { width: 100%; height: 10px; overflow: visible; fill: currentColor; }
path { fill: none; stroke: var(--faint); vector-effect: non-scaling-stroke; }

@media (prefers-reduced-motion: no-preference) {
  rect { transition: x 0.3s, width 0.3s; }
  path { transition: d 0.3s; }
}

@container (width < 46rem) {
  .line {
    grid-template:
      "words pen      head passes"
      "note  overfull .    ." / minmax(0, 1fr) 7.5rem 2.75rem 3.25rem;
  }

  .bar { display: none; }
}

@container (width < 32rem) {
  .line {
    grid-template:
      "words head     passes"
      "note  note     note"
      "pen   overfull overfull" / minmax(0, 1fr) 2.5rem 3rem;
    column-gap: 0.3rem;
  }

  .caption { letter-spacing: 0; }
  .from, .caption .pen { display: none; }
  .overfull { padding: 0; text-align: right; }
}
