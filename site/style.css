@import "stet/look";

@palette { color: #c8481a; gray: warm }

:root {
  --radius: 10px;
  --font-heading: "Iowan Old Style", "Palatino Linotype", Georgia, "Liberation Serif", serif;
  --paper: light-dark(#f6f0e3, #171c20);
  --deep-sea: #14384a;
}

html, body { background: var(--paper) }
h2, h3 { font-family: var(--font-heading) }

.page > header {
  display: flex;
  flex-wrap: wrap;
  align-items: center;
  gap: 0.4rem 1.5rem;
  padding: 0.45rem 1rem;
  background: var(--deep-sea);
  color: #fdf8ec;
}

.page > header h1 { display: flex; align-items: center; gap: 0.4rem; margin: 0; font-size: 1.35rem }
.page > header .sprite { width: 2.3rem; padding: 0.15rem; border-radius: 50%; background: #bfe0e8 }
.page > header [role="tablist"] { --foreground: #ff9b5e; margin: 0; border: 0; box-shadow: none }
.page > header [role="tab"] { color: #a9c9d6; font-size: 1rem }
.page > header [role="tab"]:is(:hover, [aria-selected="true"]) { color: #fff }
.page > main, .page [role="tabpanel"] { margin: 0; padding: 0 }

.sheet {
  display: grid;
  grid-template-columns: minmax(0, 1fr);
  align-content: start;
  gap: 0.45rem;
  padding: 0.8rem 1rem;
  border: 1px solid var(--border);
  border-radius: 14px;
  background: var(--card);
}

.sheet :is(h2, h3, p) { margin: 0 }
.sheet h2 { font-size: 1.25rem }

.tally { display: flex; gap: 1.5rem; margin: 0 0 0 auto }
.tally div { display: grid; line-height: 1.15 }
.tally dt { color: #a9c9d6; font-size: 0.75rem }
.tally dd { margin: 0; font-size: 1.2rem; font-weight: 650; font-variant-numeric: tabular-nums }

/* The header mustn't wrap and unwrap as money is spent, since the island would jump. */
#fund { min-width: 7ch }

/* The island is as wide as it can be while it and its tools still fit the window's height. */
.field {
  display: grid;
  grid-template-columns: minmax(0, max(50rem, (100dvh - 12rem) * 1.6)) 21rem;
  justify-content: center;
  align-items: start;
  gap: 1rem;
  padding: 1rem;
}

.stage { position: relative; display: grid; grid-template-columns: minmax(0, 1fr); gap: 0.55rem }
.viewport { overflow-x: auto; border-radius: 14px; background: #3f86a0 }
.picture { position: relative; min-width: 40rem }
#surroundings { position: absolute; pointer-events: none }

#columns, #rows {
  position: absolute;
  display: grid;
  color: #fff;
  font-size: 0.8rem;
  font-weight: 650;
  text-align: center;
  text-shadow: 0 0 3px var(--deep-sea), 0 0 3px var(--deep-sea);
  pointer-events: none;
  user-select: none;
}

#columns { bottom: 0.3%; grid-auto-flow: column; grid-auto-columns: 1fr }
#rows { left: 3%; right: 0; grid-auto-rows: 1fr; align-items: center }
#rows span { position: sticky; left: 0; width: 1.4rem }

#island {
  display: block;
  width: 100%;
  aspect-ratio: 1120 / 700;
  cursor: pointer;
  outline-offset: -3px;
}

.spread {
  display: grid;
  grid-template-columns: minmax(0, 3fr) minmax(0, 2fr);
  align-items: start;
  gap: 1rem;
  max-width: 80rem;
  margin-inline: auto;
  padding: 1rem;
}

.spread tr:has([aria-current="true"]) { --row-background: color-mix(in srgb, var(--primary) 10%, var(--card)) }

.blank { display: grid; justify-items: center; gap: 0.5rem; padding: 5rem 1rem; text-align: center }
.blank .sprite { width: 6rem }
.blank :is(h2, p) { margin: 0 }

@media (width < 40rem) {
  .tally { flex: 1 0 100%; justify-content: space-between }
}

@media (width < 64rem) {
  .field, .spread { grid-template-columns: minmax(0, 1fr); padding: 0.6rem }
}
