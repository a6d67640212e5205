#family { position: sticky; top: 1rem }
@media (width < 64rem) { #family { position: static; order: -1 } }

#family small { font-family: var(--font-sans) }
h3 { font-size: 1.05rem }
.descendants { max-height: 13rem }

.pedigree {
  --twig: 2px solid #7fa9b8;
  display: grid;
  justify-items: safe center;
  padding: 0.8rem 0.4rem;
  overflow-x: auto;
  border-radius: var(--radius);
  background: light-dark(#e1f0f3, #1d333d);
}

.ancestry { position: relative; display: grid; justify-items: center; align-content: end }
.parents { position: relative; display: grid; grid-template-columns: 1fr 1fr; margin-bottom: 0.7rem }
.parents > .ancestry { width: 100%; padding-bottom: 0.7rem }

/* An elbow runs from under each parent to the middle, and a stem from there to their chick. */
.parents > .ancestry::after, .parents::after { content: ""; position: absolute; height: 0.7rem }
.parents > .ancestry::after { bottom: 0; width: 50%; border-bottom: var(--twig) }
.parents > :first-child::after { left: 50%; border-left: var(--twig); border-bottom-left-radius: 8px }
.parents > :last-child::after { right: 50%; border-right: var(--twig); border-bottom-right-radius: 8px }
.parents::after { top: 100%; left: calc(50% - 1px); border-left: var(--twig) }

.portrait {
  display: grid;
  justify-items: center;
  gap: 0;
  width: auto;
  min-width: 4.6rem;
  margin-inline: 0.2rem;
  padding: 0.35rem 0.4rem;
  border: 1px solid var(--border);
  border-radius: var(--radius);
  background: var(--card);
  font-size: 0.85rem;
  line-height: 1.25;
}

.portrait :global(.sprite) { width: 2.4rem; border-radius: 50%; background: #bfe0e8 }
.portrait.gone :global(.sprite) { filter: grayscale(1); opacity: 0.6 }
.portrait:hover, .pedigree > .ancestry > .portrait { border-color: var(--primary) }

.fan { width: 100%; max-width: 30rem; overflow: visible }
.fan path { fill: none; stroke: #7fa9b8; stroke-width: 1.5 }
.fan circle { fill: var(--dot, #a3a9ab); stroke: var(--card); stroke-width: 1.5; cursor: pointer }
.fan circle:hover { stroke: var(--foreground) }
.ashore { --dot: #e85a1c }
.at-sea { --dot: #1f6f96 }

.key { display: flex; gap: 1rem; font-size: 0.8rem }
.key span::before { content: "● "; color: var(--dot, #a3a9ab) }
