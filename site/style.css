@import "stet/look";
@palette { color: #ffd75e; gray: cool }

:root {
  --font-heading: "Iowan Old Style", "Palatino Linotype", Palatino, Georgia, serif;
  --font-size: 15px;
  --background: light-dark(white, #082a30);
  --card: light-dark(white, #0b333a);
  --muted: light-dark(white, #0b333a);
  --border: light-dark(#c5dcdc, #1c525a);
  --muted-foreground: light-dark(#33585c, #a4c8c9);
}

html, body { height: 100%; margin: 0; }

main {
  display: grid;
  grid-template-columns: minmax(0, 1fr) 21.5rem;
  height: 100dvh;
  color: #f4f1e6;
  background: var(--background);
}

/* The room */

.room { position: relative; }
.room .alert { position: absolute; inset: 1rem 1rem auto; }
canvas { position: absolute; width: 100%; height: 100%; touch-action: none; user-select: none; }
canvas.on-sponge { cursor: grab; }
canvas.on-tap, canvas.on-plug, canvas.on-dropper { cursor: pointer; }

/* The panel */

aside { display: flex; flex-direction: column; gap: 1rem; padding: 1.4rem; overflow-y: auto; }
aside > * { flex: none; margin: 0; }
h1 { margin-bottom: 0.5rem; font-size: 1.5rem; font-weight: 500; color: #ffd75e; }
hgroup p { color: var(--muted-foreground); }
hgroup b { color: #f4f1e6; }
summary { color: var(--muted-foreground); }

.buttons { display: grid; grid-template-columns: repeat(3, 1fr); gap: 0.4rem; }
.buttons button { padding-inline: 0.4rem; }
.buttons button:not(.primary, .ghost), .buttons [aria-pressed="true"] { background: #164c55; }
.buttons button:not(.primary):enabled:hover { background: #1f616b; }
.buttons .row { grid-column: 1 / -1; --gap: 0.2rem; }
.buttons .ghost { flex: 1 0 auto; gap: 0.3rem; padding-inline: 0.25rem; font-size: 0.875rem; }
#asking { padding: 0; border: 0; }
.question { max-width: 18.7rem; margin: 0; padding: 0.7rem 0.9rem; border-radius: var(--radius); color: #2a1205; background: #ffb59e; }

.score { display: flex; flex-wrap: wrap; gap: 0.4rem 1.2rem; }
.score div { display: flex; align-items: baseline; gap: 0.5rem; }
.score dt { color: var(--muted-foreground); }
.score dd { margin: 0; font: 1.7rem/1 var(--font-heading); }

.verdict { min-height: 4.3rem; padding: 0.7rem 0.9rem; border-radius: var(--radius); background: var(--card); }
.verdict.clean { color: #2a2205; background: #ffd75e; }
.verdict small { display: block; margin-top: 0.4rem; font-size: 0.9rem; color: #ffd75e; }
.verdict.clean small { color: inherit; }

/* Each place has one color, in the bar and beside its row. */

.count { font-size: 0.9rem; }
.count h2 { margin-bottom: 0.4rem; font: inherit; color: var(--muted-foreground); }
.count :is(span, tr):nth-child(1) { --place: #ffd75e; }
.count :is(span, tr):nth-child(2) { --place: #8fd8ee; }
.count :is(span, tr):nth-child(3) { --place: #9d8cf2; }
.count :is(span, tr):nth-child(4) { --place: #fdfaf1; }
.count tbody tr:last-child { --place: transparent; font-weight: 600; }
.count :is(td, th) { height: auto; padding: 0.3rem 0.4rem; font-variant-numeric: tabular-nums; }
.count td:first-child::before {
  content: "";
  display: inline-block;
  width: 0.6em;
  height: 0.6em;
  margin-right: 0.5em;
  border-radius: 50%;
  background: var(--place);
}

.shares { display: flex; height: 0.6rem; margin-bottom: 0.5rem; overflow: hidden; border-radius: 1rem; }
.shares span { background: var(--place); transition: width 150ms linear; }

/* In a tall window the panel goes under the room, with its buttons first. */
@media (max-aspect-ratio: 11 / 10) {
  main { grid-template: auto minmax(0, 1fr) / minmax(0, 1fr); }
  .room { height: min(82.5vw, 66dvh); }
  aside { padding: 1rem; }
  .buttons { order: -1; }
}
