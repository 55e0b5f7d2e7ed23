.controls {
  display: block;
  max-width: none;
  padding: 0.6rem 1rem 0.75rem;
  background: none;
  color: var(--cream);
}

fieldset {
  display: grid;
  grid-template-columns: repeat(3, minmax(0, 1fr)) 9rem;
  align-items: center;
  gap: 0.4rem 2rem;
  max-width: 60rem;
  margin: 0 auto;
  padding: 0;
  border: 0;
}

.slider { display: grid; grid-template-columns: auto 1fr; gap: 0.1rem 0.5rem; color: inherit }
.slider input { grid-column: 1 / -1; width: 100% }
.reading { text-align: right; font-variant-numeric: tabular-nums; color: #bfe3b0; white-space: nowrap }

.toss {
  height: 3rem;
  border: 0;
  background: var(--side);
  color: var(--on-side);
  font-size: 1.15rem;
  font-weight: 700;
}

.toss[aria-disabled="true"] { opacity: 0.35 }

@media (width < 40rem) {
  fieldset { grid-template-columns: repeat(2, minmax(0, 1fr)); column-gap: 1.25rem }
}
