@import "stet/look";

@palette { color: #b93722; gray: warm }

:root {
  --font-heading: "Iowan Old Style", Palatino, Georgia, "Liberation Serif", serif;
  --paper: #f3eee3;
  --ink: #33302b;
  --faint-ink: #686155;
  --player: #b93722;
  --friend: #17707c;
}

body { background: var(--paper); }

main {
  display: grid;
  grid-template: auto minmax(12rem, 1fr) auto / minmax(0, 1fr);
  min-height: 100dvh;
  background: var(--paper);
  color: var(--ink);
}

main > header {
  display: flex;
  flex-wrap: wrap;
  align-items: center;
  gap: 0.25rem 1rem;
  padding: 0.5rem 1.5rem;
}

h1 { margin: 0 auto 0 0; font-size: 1.6rem; font-weight: 400; color: var(--player); }
h1 em { color: var(--friend); }

.stage { position: relative; }
.stage canvas { position: absolute; inset: 0; width: 100%; height: 100%; }
#scene { touch-action: none; outline-offset: -2px; user-select: none; }
#scene.can-grab { cursor: grab; }
#scene.grabbing { cursor: grabbing; }

.studio { position: relative; display: grid; }

.caption {
  position: absolute;
  inset: 0.9rem 12% auto 22%;
  text-align: center;
  font-family: var(--font-heading);
  pointer-events: none;
}

.caption h2 { margin: 0; font-size: 1.9rem; font-weight: 400; line-height: 1.15; }
.caption p { margin: 0; font-size: 1.1rem; font-style: italic; line-height: 1.35; }

main > footer { display: grid; gap: 0.4rem; padding: 0 1.5rem 0.75rem; }
.controls { display: flex; flex-wrap: wrap; align-items: center; gap: 0.5rem 1.5rem; }
.controls .row { --gap: 0.15rem; }
.tea { flex: 1; }

#go {
  width: 10rem;
  height: 3.1rem;
  margin-left: 0.5rem;
  border-radius: 2rem;
  font: italic 1.3rem var(--font-heading);
  touch-action: manipulation;
}

.spools {
  display: flex;
  flex: 1 1 20rem;
  align-items: center;
  gap: 0.15rem;
  min-height: 2.25rem;
  margin: 0;
  padding: 0;
  overflow-x: auto;
  scrollbar-width: thin;
  font-size: 0.85rem;
  white-space: nowrap;
}

.spools li { display: flex; align-items: center; gap: 0.4rem; margin: 0; }
.spools .hers { margin-right: 0.6rem; }
.bead { flex: none; width: 0.7rem; height: 0.7rem; border-radius: 50%; background: var(--friend); }
