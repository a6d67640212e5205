.measure { display: grid; grid-template-columns: 1fr auto; gap: 0.15rem; font-size: 0.85rem }
progress { grid-column: 1 / -1; width: 100%; height: 0.35rem }

.ending { text-align: center }
.ending h2 { font-size: 2rem }
.ending dl { display: flex; justify-content: space-around; gap: 0.5rem }
.ending dl div { display: grid }
.ending dt { color: var(--muted-foreground); font-size: 0.8rem }
.ending dd { margin: 0; font-size: 1.6rem; font-weight: 650 }

.parade {
  display: flex;
  justify-content: center;
  padding: 1.6rem 0.5rem 0.7rem;
  border-radius: var(--radius);
  background: linear-gradient(#a9d6e8 45%, #5ba3b8 45% 76%, #7fa650 76%);
}

.parade :global(.sprite) { width: 18% }
.parade :global(.sprite:nth-child(even)) { scale: -1 1; animation-delay: -0.5s }

@media (prefers-reduced-motion: no-preference) {
  .parade :global(.sprite) { animation: hop 1s ease-in-out infinite }
}

@keyframes hop { 20% { translate: 0 -0.7rem } 40% { translate: 0 } }
