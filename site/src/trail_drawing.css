.trail { display: grid; grid-template-columns: auto minmax(0, 1fr) auto }

.stop {
  grid-column: 2;
  display: flex;
  flex-wrap: wrap;
  justify-content: space-between;
  gap: 0.15rem 0.5rem;
  margin-bottom: 0.75rem;
  padding: 0.7rem 0.9rem;
  border: 1px solid var(--border);
  border-radius: var(--radius);
  background: var(--card);
}
.stop p { width: 100%; margin: 0; font-size: 0.925rem }
.stop p > span { white-space: nowrap }
.stop.accepts { border-color: var(--success-mark); background: var(--success-soft) }
.stop.in-circle { border-color: var(--destructive) }
.stop.silent { border: 1px dashed var(--input); background: none }

/* An arrow is three sides of a box. It leaves a stop lower down than it arrives at one. */
.arrow {
  --leaves: 2.9rem;
  --arrives: 1.4rem;
  position: relative;
  border: 2px solid;
  color: var(--input);
}
.arrow.in-circle { color: var(--destructive) }
.reach-1 { width: 1.4rem }
.reach-2 { width: 2rem }
.reach-3 { width: 2.6rem }

.down {
  grid-column: 1;
  justify-self: end;
  margin-block: var(--leaves) calc(-1 * var(--arrives));
  border-right: 0;
  border-radius: 1rem 0 0 1rem;
}
.up {
  grid-column: 3;
  margin-block: var(--arrives) calc(-1 * var(--leaves));
  border-left: 0;
  border-radius: 0 1rem 1rem 0;
}

.arrow::after { content: ""; position: absolute; border-block: 6px solid transparent }
.down::after { right: -1px; bottom: -7px; border-left: 9px solid }
.up::after { left: -1px; top: -7px; border-right: 9px solid }
