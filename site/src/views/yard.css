.pen-row {
  position: relative;
  display: flex;
  justify-content: space-between;
  gap: 1rem;
  width: 100%;
  padding: 0.3rem 0;
  border-bottom: var(--hairline);
  text-align: left;
  cursor: pointer;
}

.pen-row:hover { background: var(--wash); }
.pen-name { overflow-wrap: anywhere; }
.fullness { white-space: nowrap; }

/* The hairline under a pen thickens as the pen fills. */
.level {
  position: absolute;
  bottom: -1px;
  left: 0;
  height: 2px;
  background: var(--ink);
}

.level.over { background: var(--red); }
.add { margin: 0.4rem 0 0 -0.5rem; }
.members { max-height: 10rem; overflow-y: auto; }

/* A line breaks between entries, so that a calf stays beside its cow. */
.members span { display: inline-block; }
