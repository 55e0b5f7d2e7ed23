/* It stays in sight while the cards and the news scroll behind it. */
.summary {
  position: sticky;
  bottom: 0;
  display: grid;
  gap: 0.6rem;
  width: 100%;
  padding: 0.8rem 1rem 1rem;
  border-radius: var(--radius);
  background: var(--cream);
  box-shadow: 0 2px 8px #1f3d2a44;
  pointer-events: auto;
}

h2 { margin: 0; font-size: 1.4rem }
ol { display: grid; gap: 0.3rem; margin: 0; padding: 0 }
li { display: flex; align-items: center; gap: 0.4rem; margin: 0 }
.best { margin: 0 }
.choices { display: grid; grid-template-columns: 1fr 1fr; gap: 0.5rem }
.perch { margin-right: auto }

.points {
  min-width: 2.4rem;
  border-radius: 1rem;
  background: var(--side);
  color: var(--on-side);
  text-align: center;
}

@media (height < 36rem) {
  .summary { gap: 0.4rem; padding: 0.5rem 0.8rem 0.7rem }
}

/* Here it's beside the news. The buttons come before the points, which there may be no room for. */
@media (height < 30rem) and (width >= 30rem) {
  .summary {
    inset: 0 auto auto;
    gap: 0.25rem;
    width: clamp(11rem, 50vw - 7rem, 15rem);
    padding: 0.3rem 0.5rem;
    font-size: 0.75rem;
  }

  h2 { font-size: 0.95rem }
  ol, .best { order: 1; gap: 0.1rem; line-height: 1.2 }
  li, .choices { gap: 0.25rem }
  button { min-height: 2rem; padding-inline: 0.3rem }
  .points { min-width: 1.4rem }
}
