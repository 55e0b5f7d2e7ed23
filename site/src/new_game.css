.picker { display: flex; flex-wrap: wrap; align-items: center; gap: 0.2rem 0.5rem }
.picker label { margin: 0 }
.picker input { width: 4rem }

/* It keeps its line, so that the buttons don't jump as a number is typed. */
.picker small { flex-basis: 100%; min-height: 1lh }

.modes { display: grid; gap: 0.5rem }

.modes button {
  display: grid;
  justify-content: start;
  justify-items: start;
  gap: 0.1rem;
  height: auto;
  padding: 0.7rem 1rem;
  text-align: start;
  white-space: normal;
}

b { font-size: 1.1rem }

/* On a phone that's on its side, a column of choices would push the field out of sight. */
@media (height < 30rem) and (width >= 32rem) {
  .new-game { width: 44rem; padding-block: 1rem }
  .picker small { flex-basis: auto }
  .modes { grid-template-columns: repeat(3, 1fr) }
  .modes button { align-content: start }
}
