@import "stet/look";

@palette { color: #b93722; gray: warm }

:root {
  --font-heading: "Iowan Old Style", Palatino, Georgia, "Liberation Serif", serif;
  --paper: #f3eee3;
  --ink: #33302b;
  --faint-ink: #686155;
  --player: #b93722;
  --friend: #17707c;
}

body { background: var(--paper); }

main {
  --margin: 1.5rem;
  --footer-gap: 0.4rem;
  --go-height: 3.1rem;
  display: grid;
  grid-template: auto minmax(12rem, 1fr) auto / minmax(0, 1fr);
  min-height: 100dvh;
  background: var(--paper);
  color: var(--ink);
}

/* The title and the row of models */

main > header {
  display: flex;
  flex-wrap: wrap;
  align-items: center;
  gap: 0.25rem 1rem;
  padding: 0.5rem var(--margin);
}

h1 { margin: 0 auto 0 0; font-size: 1.6rem; font-weight: 400; color: var(--player); }
h1 em { color: var(--friend); }

.extras { display: flex; }
.extras > button:not(:hover) { background: none; }

.shelf { gap: 0.15rem; margin: 0; border: 0; box-shadow: none; }
.shelf [role="tab"] { height: auto; padding: 0.15rem 0.45rem 0.3rem; }
.model { display: grid; justify-items: center; font: 1.05rem / 1.2 var(--font-heading); }

.shelves { display: flex; align-items: stretch; gap: 0.4rem; }
.workshop-door { height: auto; }
.workshop-door[aria-current="true"] { background: #e6dcc6; }

.cups, .cups span { display: flex; }
.cups svg { width: var(--cup, 0.8rem); height: var(--cup, 0.8rem); color: #aaa190; }
.cups .earned svg { color: #7d4516; fill: #d99a4e; }

.help { width: 52rem; max-width: calc(100vw - 1.5rem); background: var(--paper); }
.help header { margin-bottom: 1rem; }
.help h2 { margin: 0; font: 1.7rem var(--font-heading); }
.help > h3 { margin: 1.5rem 0 0.75rem; font: 1.4rem var(--font-heading); }
.help .columns { --gap: 2rem; }

/* The list of models in the workshop */

.workshop { width: 36rem; max-width: calc(100vw - 1.5rem); background: var(--paper); }
.workshop h2 { margin: 0; font: 1.7rem var(--font-heading); }
.workshop h3 { margin: 1.2rem 0 0.4rem; font: 1.2rem var(--font-heading); }
.workshop .list li { gap: 0.25rem; padding-block: 0.2rem; }
.workshop .list .cups { margin-right: 0.4rem; --cup: 1rem; }
.workshop .title { flex: 1; min-width: 0; min-height: 2.25rem; text-align: left; overflow-wrap: anywhere; }
.workshop .title[aria-current="true"] { font-weight: 700; }
.originals { display: grid; grid-template-columns: repeat(auto-fill, minmax(9rem, 1fr)); gap: 0.4rem; }
.toasts { --toasts-inset: 4rem 1rem auto auto; }

/* The model, and the caption that hangs over it */

.studio { position: relative; display: grid; }
.stage { position: relative; }
.stage canvas { position: absolute; inset: 0; width: 100%; height: 100%; }

#scene { touch-action: none; outline-offset: -2px; user-select: none; }
#scene.can-grab { cursor: grab; }
#scene.grabbing { cursor: grabbing; }

.caption {
  position: absolute;
  inset: 0.8em 8% auto 22%;
  text-align: center;
  font: clamp(0.85rem, 2.2dvh, 1.4rem) var(--font-heading);
  pointer-events: none;
}

.caption h2 { margin: 0; overflow-wrap: anywhere; font-size: 1.7em; font-weight: 400; line-height: 1.15; }
.caption p { margin: 0; font-style: italic; line-height: 1.35; text-wrap: balance; }
.caption.measuring { top: 0.3em; }
.caption.measuring h2 { font-size: 1.1em; }

.caption button {
  margin-top: 0.4rem;
  border-radius: 1rem;
  font-family: var(--font-sans);
  pointer-events: auto;
}

/* The threads, the tools and the main button */

main > footer { display: grid; gap: var(--footer-gap); padding: 0 var(--margin) 0.75rem; }
.controls { display: flex; flex-wrap: wrap; align-items: center; gap: 0.5rem 1.5rem; min-width: 0; }
.controls .row { --gap: 0.15rem; }
.controls [aria-pressed="true"] { background: #e6dcc6; }

.controls .play { flex-wrap: nowrap; min-width: 0; }
.play .ghost { flex: none; }

#go {
  flex: 0 1 auto;
  width: 10rem;
  min-width: 0;
  height: var(--go-height);
  margin-left: 0.5rem;
  border-radius: 2rem;
  font: italic 1.3rem var(--font-heading);
  touch-action: manipulation;
}

.spools {
  display: flex;
  flex: 1 1 20rem;
  align-items: center;
  gap: 0.15rem;
  height: 2.6rem;
  margin: 0;
  padding: 0;
  overflow: auto hidden;
  scrollbar-width: thin;
  font-size: 0.85rem;
  white-space: nowrap;
}

.spools li { display: flex; align-items: center; gap: 0.4rem; margin: 0; }
.spools .hers { margin-right: 0.6rem; }
.bead { flex: none; width: 12px; height: 12px; border-radius: 50%; background: var(--friend); }
button .bead { box-shadow: 0 0 0 1px rgb(51 48 43 / 0.6); }

/* Building, signing and sending */

.workshop-bar { gap: 0.3rem 0.75rem; }
.workshop-bar .cups { --cup: 1.1rem; }
#signing { flex: 1 1 0; margin: 0; text-align: right; font: italic 1rem var(--font-heading); }
#link { flex: 1 1 8rem; width: auto; min-width: 0; font-size: 1rem; }

.drafting { align-items: end; gap: 0.3rem 0.75rem; padding-bottom: 0.5rem; }
.drafting label { gap: 0.1rem; min-width: 0; font-size: 0.75rem; white-space: nowrap; }
.drafting :is(input:not([type="checkbox"]), select) { width: 100%; min-width: 0; padding-left: 0.4rem; }
.drafting :is(input, select) { font-size: 1rem; }
.drafting input { padding-right: 0.2rem; }
.drafting [role="switch"] { margin-top: 0.5rem; }
.drafting .tools { margin-left: auto; }
.names { display: grid; flex: 1 1 16rem; grid-template-columns: minmax(0, 1fr) 6.5rem; gap: 0.4rem; }

.measures {
  display: grid;
  flex: 1 1 22rem;
  grid-template-columns: repeat(4, minmax(0, 1fr)) minmax(0, 1.15fr);
  align-items: start;
  gap: 0.4rem;
}

.kind { text-transform: capitalize; }

/* The tea gauge */

.tea { display: grid; width: 5.5rem; margin: 0; font: italic 1rem / 1.1 var(--font-heading); }
.tea small { color: var(--faint-ink); font-size: 0.95rem; }

.tea strong {
  font-size: 1.8rem;
  font-weight: 400;
  font-variant-numeric: tabular-nums;
  white-space: nowrap;
}

.gauge {
  position: relative;
  flex: 1 1 10rem;
  height: 0.9rem;
  border-radius: 0.45rem;
  background: #fffdf8;
  box-shadow: inset 0 1px 3px rgb(70 50 20 / 0.3);
  font: italic 0.85rem / 1 var(--font-heading);
  white-space: nowrap;
}

.poured {
  height: 100%;
  border-radius: 0.45rem 0 0 0.45rem;
  background: linear-gradient(#d99a4e, #a85f20);
}

.band {
  position: absolute;
  inset-block: -0.2rem;
  border: 1px dashed;
  border-radius: 0.2rem;
  color: var(--faint-ink);
}

.band.current { border: 2px solid; background: rgb(23 112 124 / 0.18); color: var(--friend); }
.band span { position: absolute; bottom: calc(100% + 0.2rem); left: 50%; translate: -50%; }

.marks { position: absolute; inset: 100% 0 auto; display: flex; color: var(--faint-ink); }
.notch { position: absolute; height: 0.4rem; border-left: 1px solid; }
.mark { display: flex; flex: none; gap: 0.25rem; padding: 0.4rem 0 0 0.25rem; }

/* A shorter gauge has no room for the marks' times. */
@media (width < 68rem) {
  .mark-time { display: none; }
}

/* Smaller screens

   Every screen gets just one layout. Sizes are in rem.

     Layout     Screen
     Sideways   under 32 high, and wider than it's high
     Upright    any other that's under 44 wide, or under 52 wide and no wider than it's high
     Wide       all the rest, which need only the rules above

   After the layouts come the ways of saving room that more than one of them uses. */

/* Upright: the shelf has a row of its own, and so has each group of buttons. */
@media (width < 44rem) and (height >= 32rem), (width < 52rem) and (orientation: portrait) {
  h1 { flex: 1 1 0; font-size: min(1.25rem, 5.5vw); }
  .shelves { order: 1; width: 100%; gap: 0.15rem; }
  .shelf { flex: 1; gap: 0; justify-content: space-between; --cup: min(2.7vw, 0.7rem); }
  .shelf [role="tab"] { padding-inline: 0.1rem; }
  .workshop-door { flex-direction: column; gap: 0.1rem; padding: 0.1rem; font-size: 0.6rem; }
  .toasts { --toasts-inset: 5.5rem 0.5rem auto auto; }
  .caption { inset: 1rem 1rem auto; font-size: 1rem; }
  .controls .row { flex: 1 1 100%; justify-content: space-between; }
  .tools button { padding-inline: 0.3rem; gap: 0.25rem; font-size: 0.8rem; }
  .workshop-bar { justify-content: space-between; }
  #signing { order: 1; flex-basis: 100%; text-align: center; font-size: 0.95rem; }
  #link { flex-basis: 50%; }
}

/* Sideways: the header, the model and the red button's row fill the screen exactly. */
@media (height < 32rem) and (orientation: landscape) {
  main {
    --header-height: 2.75rem;
    --model-height: calc(100dvh - (var(--header-height) + var(--go-height) + var(--footer-gap)));
    grid-template-rows: var(--header-height) var(--model-height) auto;
  }

  main > header { flex-wrap: nowrap; padding-block: 0; }
  h1 { font-size: 1rem; white-space: nowrap; }
  .shelf { --cup: 0.6rem; }
  .shelf [role="tab"] { min-height: 0; padding-inline: 0.25rem; }
  .caption { inset: 0.2rem 0.75rem auto 35%; text-align: right; }

  /* The fields are scrolled to, which would bring Sign under its own notices. */
  main:has(.drafting) .toasts { --toasts-inset: 0 auto auto 0; }

  /* On a small phone, the title is left out and the rest closes up, so that neither row wraps. */
  @media (width < 50rem) {
    main > header { justify-content: space-between; gap: 0.25rem; }
    h1 { display: none; }
    .workshop-door { padding-inline: 0.5rem; }
    .controls { column-gap: 0.5rem; }
    .gauge { flex-basis: 6rem; }
    #go { width: 8rem; margin-left: 0; padding-inline: 0; font-size: 1.15rem; }
  }
}

/* Saving width: every Upright screen, and a Sideways one that's under 50 wide. */
@media (width < 44rem), (width < 52rem) and (orientation: portrait), (width < 50rem) and (height < 32rem) {
  main { --margin: 0.75rem; }
  .mark { --cup: 0.7rem; }
  .play .ghost { padding-inline: 0.3rem; gap: 0.25rem; font-size: 0.8rem; }
}

/* Saving height: every Sideways screen, and an Upright or a Wide one on which it may not all fit.
   The red button comes before the tools, which may need a scroll. */
@media (height < 32rem) and (orientation: landscape),
  (width < 44rem) and (32rem <= height < 44rem),
  (width < 68rem) and (32rem <= height < 37rem) {
  .controls.under { order: 1; }

  /* Sideways has placed its model and its caption already. */
  @media (height >= 32rem) {
    main { grid-template-rows: auto minmax(16rem, 1fr) auto; }
    .caption { inset: 0.4rem 0.5rem auto; font-size: 0.85rem; }
  }
}
