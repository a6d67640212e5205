.tools { container-type: inline-size; display: flex; flex-wrap: wrap; gap: 0.4rem }

.tool {
  flex: 1 1 auto;
  width: auto;
  display: flex;
  align-items: center;
  justify-content: center;
  gap: 0.25rem;
  padding: 0.4rem 0.25rem;
  border: 1px solid var(--border);
  border-radius: var(--radius);
  background: var(--card);
  font-size: 0.92rem;
  line-height: 1.2;
  white-space: nowrap;
}

.tool:hover { border-color: var(--primary) }

.tool[aria-pressed="true"] {
  border-color: var(--primary);
  box-shadow: 0 0 0 1px var(--primary);
  background: color-mix(in srgb, var(--primary) 10%, var(--card));
}

.tool span { display: grid; text-align: start }
.tool small { color: var(--muted-foreground) }
.tool :global(svg) { width: 1.4rem; height: 1.4rem }
.tool :global(.sprite) { width: 1.9rem; height: 1.9rem }

.under { display: flex; flex-wrap: wrap; align-items: center; gap: 0.4rem 1rem; min-height: 2.7rem }
.under p { flex: 1 1 16rem; margin: 0; font-size: 0.88rem; line-height: 1.35 }
.under .segmented { display: flex; flex-wrap: wrap; max-width: 100% }

@container (width < 60.6rem) {
  .tool { flex: 1 1 0; flex-direction: column; gap: 0; padding: 0.25rem; font-size: 0.8rem }
  .tool span { text-align: center }
  .tool :global(svg), .tool :global(.sprite) { width: 1.5rem; height: 1.5rem }
}

/* Where nine tools don't fit in one row, they make three rows of three. */
@container (width < 40rem) {
  .tool { flex-basis: 30%; min-height: 2.85rem }
}

@container (21rem <= width < 40rem) {
  .tool { flex-direction: row; justify-content: start; gap: 0.25rem; padding-inline-end: 0 }
  .tool span { text-align: start }
}
