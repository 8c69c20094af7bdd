@import "stet/look";

@palette { color: #b93722; gray: warm }

:root {
  --font-heading: "Iowan Old Style", Palatino, Georgia, "Liberation Serif", serif;
  --paper: #f3eee3;
  --ink: #33302b;
  --faint-ink: #686155;
  --player: #b93722;
  --friend: #17707c;
}

body { background: var(--paper); }

main {
  display: grid;
  grid-template: auto minmax(12rem, 1fr) auto / minmax(0, 1fr);
  min-height: 100dvh;
  background: var(--paper);
  color: var(--ink);
}

main > header {
  display: flex;
  flex-wrap: wrap;
  align-items: center;
  gap: 0.25rem 1rem;
  padding: 0.5rem 1.5rem;
}

h1 { margin: 0 auto 0 0; font-size: 1.6rem; font-weight: 400; color: var(--player); }
h1 em { color: var(--friend); }

.stage { position: relative; }
.stage canvas { position: absolute; inset: 0; width: 100%; height: 100%; }
#scene { touch-action: none; outline-offset: -2px; user-select: none; }
#scene.can-grab { cursor: grab; }
#scene.grabbing { cursor: grabbing; }
