@import "stet/look";

@palette { color: #1f6b52; gray: warm }

:root {
  --font-size: 15px;
  --font-heading: Rockwell, "Roboto Slab", Charter, Georgia, "DejaVu Serif", serif;
  --paper: #faf6ee;
  --board: #e7cfa6;
  --board-hole: #7a562b55;
  --board-frame: #b68b57;
  --outline: #33302b;
  --wire: #33302b;
  --rubber: #45413b;
}

@media screen and (prefers-color-scheme: dark) {
  :root {
    --paper: #191714;
    --board: #3a2f22;
    --board-hole: #0008;
    --board-frame: #57432c;
    --outline: #14120f;
    --wire: #8d887e;
    --rubber: #77726a;
  }
}

body, .shell { background: var(--paper); }
.shell > header {
  --sidebar: #17352c;
  --background: #17352c;
  --accent: #2a5646;
  --secondary: #21453a;
  --muted-foreground: #b4c9c0;
  background: var(--sidebar);
}
.shell > header .row { flex-wrap: nowrap; gap: 0; }
.shell > header button { padding-inline: 0.55rem; }
@media (max-width: 22.4rem) { .shell > header button svg { display: none; } }
.brand { font-family: var(--font-heading); white-space: nowrap; }
h1 { font-size: 1.9rem; overflow-wrap: anywhere; }

/* Each of a copy's four places has the same color wherever it's drawn. */
.at-shelf { --fill: #2c7a4b; --on-fill: #fff; }
.at-aside, .stage-aside { --fill: #f7c23c; --on-fill: #3a2a00; }
.at-lent, .stage-lent { --fill: #b9d3ee; --on-fill: #173352; }
.at-repair, .stage-late { --fill: #bd3b2a; --on-fill: #fff; }

.halves {
  display: grid;
  grid-template-columns: repeat(auto-fit, minmax(min(25rem, 100%), 1fr));
  gap: 1rem;
  align-items: start;
}

.panel {
  --background: var(--card);
  min-width: 0;
  padding: 1rem 1.15rem;
  border: 1px solid var(--border);
  border-radius: 12px;
  background: var(--card);
}

.panel > :first-child { margin-bottom: 0.5rem; }
main > .panel { margin-top: 1rem; }

.count {
  margin-left: 0.25rem;
  padding: 0.1rem 0.55rem;
  border-radius: 1rem;
  background: var(--fill, var(--secondary));
  color: var(--on-fill, inherit);
  font: 700 0.8rem var(--font-sans);
  vertical-align: 0.1em;
}

.unbroken { white-space: nowrap; }

/* This only breaks if it's longer than a whole line. */
.contact { display: inline-block; }

.title-link { color: inherit; font-weight: 600; text-decoration: none; }
.title-link:hover { text-decoration: underline; }

.rows { margin: 0; padding: 0; outline: none; list-style: none; }
.rows > li { display: flex; flex-wrap: wrap; align-items: center; gap: 0.4rem 0.8rem; margin: 0; padding: 0.65rem 0; }
.rows > li + li { border-top: 1px solid var(--border); }
.rows .about { flex: 1 1 9rem; min-width: 0; overflow-wrap: anywhere; }
.rows .about p { margin: 0; color: var(--muted-foreground); font-size: 0.85rem; }
.rows .about p a { text-decoration: none; }
.rows .about p a:hover { text-decoration: underline; }

.buttons { display: flex; align-items: center; gap: 0.3rem; margin-left: auto; }
.buttons label { margin-right: 0.3rem; font-size: 0.85rem; }

.copies .rows .about .place { color: inherit; font-size: inherit; }

.portrait { --picture-size: 4.5rem; display: flex; flex: 1 1 16rem; align-items: center; gap: 1rem; }
.portrait .avatar { width: 3.75rem; height: 3.75rem; font-size: 1.35rem; }

.picker input { width: 100%; }
.picker [role="listbox"] { height: 17rem; margin-top: 0.5rem; overflow-y: auto; }
.picker [role="option"] { display: flex; justify-content: space-between; gap: 1rem; padding-block: 0.25rem; }
.picker [role="option"] small { flex: 1; color: var(--muted-foreground); text-align: right; }
.picker > p { margin: 0.5rem 0 0; }

.person { display: inline-flex; align-items: center; gap: 0.6rem; }
dialog footer .ghost.danger { order: -1; margin-right: auto; }
.panel.stack { gap: 0.6rem; max-width: none; }
.panel.stack > * { margin: 0; }

/* These list the dates that would move. Their fields stay still as that list grows. */
dialog:has(.weekdays, .closure-days) { width: 44rem; margin-top: 1.25rem; }
