.guide {
  display: grid;
  grid-template-columns: repeat(auto-fill, minmax(19rem, 1fr));
  gap: 1rem;
  max-width: 72rem;
  margin-inline: auto;
  padding: 1rem;
}

h2 { display: flex; align-items: center; gap: 0.7rem }
h2 :global(.sprite) { width: 3.4rem; padding: 0.35rem; border-radius: 50%; background: #bfe0e8 }
footer { grid-column: 1 / -1; display: flex; flex-wrap: wrap; align-items: center; gap: 1rem 3rem }
footer p { flex: 1 1 20rem; margin: 0 }
