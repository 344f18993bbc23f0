@import "stet/look";

@palette { color: #2c3f78; gray: warm }

:root {
  --radius: 10px;
  --font-heading: "Iowan Old Style", "Palatino Linotype", Palatino, Georgia, serif;
  --table: light-dark(#f3ebdc, #17161b);
  --paper: light-dark(#fffcf4, #24232a);
  --stitch: light-dark(#d5c6a9, #47444f);
  --secondary: light-dark(#f1e9d9, #302e38);
  --cloth: #213053;
  --wrong: light-dark(#b3261e, #ff9a8f);
}

html, body { background: var(--table) }
dialog { background: var(--paper) }

/* --dye is a thread's color on the dark cloth, and --ink is the same color for the page. */
.dye-coral { --dye: #ff8868; --ink: light-dark(#b8431f, #ff9a7e) }
.dye-gold { --dye: #f7c552; --ink: light-dark(#8a6100, #f7c552) }
.dye-mint { --dye: #74dfae; --ink: light-dark(#17734b, #74dfae) }
.dye-rose { --dye: #ff92bb; --ink: light-dark(#b22c62, #ff9fc3) }
.dye-sky { --dye: #7fd0ff; --ink: light-dark(#12679b, #7fd0ff) }

/* A card with a running stitch round its edge. */
.panel {
  background: var(--paper);
  border-radius: 16px;
  box-shadow: 0 1px 2px #2a1a0018, 0 8px 24px #2a1a0012;
  padding: 1.25rem;
  position: relative;
}

.panel::before {
  border: 1.5px dashed var(--stitch);
  border-radius: 11px;
  content: "";
  inset: 6px;
  pointer-events: none;
  position: absolute;
}

/* A screen of small hoops, which the patterns and the gallery share. */
.shelf { margin-inline: auto; max-width: 76rem; padding: 1rem 1.25rem 4rem }
.shelf > h1 { font-size: 2.2rem; margin: 0 }
.shelf > h2 { font: 600 1.6rem var(--font-heading); margin: 3rem 0 0 }
.shelf > p { color: var(--muted-foreground); margin: 0.25rem 0 1.75rem }

.shelf > ul {
  display: grid;
  gap: 1.75rem;
  grid-template-columns: repeat(auto-fill, minmax(min(var(--tile, 10.5rem), 40%), 1fr));
  list-style: none;
  margin: 0;
  padding: 0;
}

.tile { color: inherit; display: grid; gap: 0.15rem; text-align: center; text-decoration: none; width: 100% }
.tile > div { margin-bottom: 0.5rem; transition: scale 0.2s, rotate 0.2s }
.tile:hover > div { rotate: -3deg; scale: 1.04 }
.tile strong { font: 600 1.1rem var(--font-heading); overflow-wrap: anywhere; white-space: pre-wrap }
