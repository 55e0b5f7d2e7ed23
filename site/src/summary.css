/* scoreboard.css fits this to small screens, where it shares the room with the cards and the news. */

/* It stays in sight while the cards and the news scroll behind it. */
.summary {
  position: sticky;
  bottom: 0;
  display: grid;
  gap: 0.6rem;
  width: 100%;
  padding: 0.8rem 1rem 1rem;
  border-radius: var(--radius);
  background: var(--cream);
  box-shadow: 0 2px 8px #1f3d2a44;
  pointer-events: auto;
}

h2 { margin: 0; font-size: 1.4rem }
ol { display: grid; gap: 0.3rem; margin: 0; padding: 0 }
li { display: flex; align-items: center; gap: 0.4rem; margin: 0 }
.best { margin: 0 }
.choices { display: grid; grid-template-columns: 1fr 1fr; gap: 0.5rem }
.perch { margin-right: auto }

.points {
  min-width: 2.4rem;
  border-radius: 1rem;
  background: var(--side);
  color: var(--on-side);
  text-align: center;
}
