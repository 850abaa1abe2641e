@import "stet/look";

@palette { color: #1f6b52; gray: warm }

:root {
  --font-size: 15px;
  --font-heading: Rockwell, "Roboto Slab", Charter, Georgia, "DejaVu Serif", serif;
  --paper: #faf6ee;
  --board: #e7cfa6;
  --board-hole: #7a562b55;
  --board-frame: #b68b57;
  --outline: #33302b;
  --wire: #33302b;
  --rubber: #45413b;
}

@media screen and (prefers-color-scheme: dark) {
  :root {
    --paper: #191714;
    --board: #3a2f22;
    --board-hole: #0008;
    --board-frame: #57432c;
    --outline: #14120f;
    --wire: #8d887e;
    --rubber: #77726a;
  }
}

body, .shell { background: var(--paper); }
.shell > header {
  --sidebar: #17352c;
  --background: #17352c;
  --accent: #2a5646;
  --secondary: #21453a;
  --muted-foreground: #b4c9c0;
  background: var(--sidebar);
}
.brand { font-family: var(--font-heading); }
h1 { font-size: 1.9rem; overflow-wrap: anywhere; }

/* Each of a copy's four places has the same color wherever it's drawn. */
.at-shelf { --fill: #2c7a4b; --on-fill: #fff; }
.at-aside { --fill: #f7c23c; --on-fill: #3a2a00; }
.at-lent { --fill: #b9d3ee; --on-fill: #173352; }
.at-repair { --fill: #bd3b2a; --on-fill: #fff; }
