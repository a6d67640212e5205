.logbook {
  display: grid;
  grid-template-columns: repeat(auto-fill, minmax(19rem, 1fr));
  gap: 1rem;
  max-width: 72rem;
  margin-inline: auto;
  padding: 1rem;
  font-size: 0.92rem;
}

small { font: 0.85rem var(--font-sans) }
.chart { grid-column: 1 / -1 }
.scroller { overflow-x: auto }
svg { display: block; width: 100%; min-width: 34rem }
rect { fill: #2f7f9c }
line { stroke: var(--muted-foreground) }
line.goal { stroke: var(--primary); stroke-dasharray: 5 5 }
text { fill: var(--muted-foreground); font-size: 12px }
.count, .year { text-anchor: middle }
.count { fill: var(--foreground); font-weight: 650; stroke: var(--card); stroke-width: 4; paint-order: stroke }
