@import "stet/look";

@palette { color: #2c7a3f; gray: warm }

:root {
  --radius: 12px;
  --font-heading: ui-rounded, "Iowan Old Style", Georgia, serif;
  --hedge: #1f3d2a;
  --cream: #fffaec;
}

body { margin: 0; background: var(--hedge) }

.game {
  display: grid;
  grid-template: auto minmax(0, 1fr) auto / minmax(0, 1fr);
  height: 100dvh;
  background: var(--hedge);
}

.game > header {
  display: flex;
  align-items: center;
  gap: 0.25rem;
  padding: 0.4rem 1rem;
  color: var(--cream);
}

h1 { margin: 0; font-size: clamp(1rem, 4vw, 1.4rem); white-space: nowrap }

.game > header button { background: none; color: inherit }
.game > header button:hover { background: #ffffff22 }

hgroup { display: flex; flex: 1; flex-wrap: wrap; align-items: baseline; gap: 0 1rem; margin: 0 }

.progress { margin: 0; color: #bfe3b0; font-size: clamp(0.8rem, 4vw, 0.9rem); white-space: nowrap }

/* With `hidden`, a button that took the focus could scroll it. */
.stage { position: relative; overflow: clip; user-select: none }

canvas { position: absolute; inset: 0; width: 100%; height: 100%; touch-action: none; cursor: crosshair }

.gold { --side: #ffc928; --on-side: #3a2a00 }
.berry { --side: #d12a77; --on-side: #fff }
