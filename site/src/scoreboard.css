.scoreboard {
  position: absolute;
  inset: 0 auto auto 0;
  display: flex;
  flex-direction: column;
  gap: var(--gap);
  width: calc(clamp(20rem, 40%, 26rem) + 2rem);
  max-height: 100%;
  padding: 0.75rem 1rem;
  overflow: hidden auto;
  overscroll-behavior: contain;
  outline-offset: -2px;
  pointer-events: none;
  scrollbar-width: thin;
  --gap: 0.5rem;
}

/* Unless there's more of it to scroll to, a drag or the wheel goes through to the garden. */
.scrolls { pointer-events: auto }

.standing { display: grid; flex: none; gap: var(--gap); justify-items: start }

.cards { display: flex; gap: 0.5rem; width: 100% }

.side-card {
  display: grid;
  flex: 1;
  grid-template-columns: 1fr auto;
  align-items: center;
  gap: 0 0.5rem;
  max-width: 17rem;
  padding: 0.5rem 0.7rem 0.35rem;
  border-radius: var(--radius);
  background: color-mix(in srgb, var(--cream) 88%, transparent);
  box-shadow: 0 2px 8px #1f3d2a22;
}

.up { outline: 3px solid var(--side); background: var(--cream) }

h2 { margin: 0; font-size: 1.05rem }

.total { grid-area: 2 / 1 / 3 / 3; display: flex; align-items: baseline; gap: 0.5rem; margin: 0 }
.banked { font-size: 1.7rem; line-height: 1.2; font-variant-numeric: tabular-nums }
.at-stake { color: #24663a; font-weight: 600; white-space: nowrap }

.chips { display: flex; gap: 0.2rem; margin: 0; padding: 0; list-style: none }

li {
  display: grid;
  place-items: center;
  width: 1.5rem;
  height: 1.5rem;
  margin: 0;
  border: 2px dotted var(--side);
  border-radius: 50%;
  font-size: 0.85rem;
  font-weight: 700;
  line-height: 1;
}

.thrown { border: 0; background: #e3dfd0; color: #5c594d }
.scoring { background: var(--side); color: var(--on-side) }

.news {
  margin: 0;
  padding: 0.45rem 0.75rem;
  border-radius: var(--radius);
  background: #1f3d2ae0;
  color: var(--cream);
  font-size: 0.95rem;
}

.news:empty { padding: 0 }

/* The rest fits the scoreboard and its summary to small screens. short_screen.tests tries them. */

/* An upright phone. The usual 22rem would leave only a sliver beside it, so it takes the width. */
@media (width < 32rem) {
  .scoreboard { width: 100%; padding: 0.6rem }
  .side-card { padding-inline: 0.5rem }
  li { width: 1.35rem; height: 1.35rem }
}

/* A short phone, such as 375 by 553, where a summary of the usual size would cover the news. */
@media (height < 36rem) {
  .with-summary .news { font-size: 0.8rem }
  .with-summary :global(.summary) { gap: 0.4rem; padding: 0.5rem 0.8rem 0.7rem }
}

/* A phone that's on its side, where cards of the usual size would hide much of the garden. */
@media (height < 30rem) {
  .scoreboard { width: 18rem; padding: 0.4rem 0.5rem; --gap: 0.3rem }
  .side-card { padding: 0.25rem 0.5rem 0.1rem; font-size: 0.8rem }
  h2, .banked { font-size: 0.95rem }
  li { width: 1.2rem; height: 1.2rem; font-size: 0.75rem }
  .news { padding-block: 0.2rem }
  .scoreboard .news { font-size: 0.75rem }

  /* There's no room for the summary under the news, so it goes beside it. That takes 17rem for the
     cards, at least 11rem for the summary, and their margins. */
  @media (width >= 30rem) {
    .with-summary { flex-direction: row; align-items: start; justify-content: space-between; width: 100% }
    .with-summary .standing { width: 17rem }

    .with-summary :global(.summary) {
      inset: 0 auto auto;
      gap: 0.25rem;
      width: clamp(11rem, 50vw - 7rem, 15rem);
      padding: 0.3rem 0.5rem;
      font-size: 0.75rem;
    }

    .with-summary :global(.summary h2) { font-size: 0.95rem }
    .with-summary :global(.summary :is(li, .choices)) { gap: 0.25rem }
    .with-summary :global(.summary button) { min-height: 2rem; padding-inline: 0.3rem }
    .with-summary :global(.summary .points) { min-width: 1.4rem }

    /* The buttons come before the points, which there may be no room for. */
    .with-summary :global(.summary :is(ol, .best)) { order: 1; gap: 0.1rem; line-height: 1.2 }
  }
}
