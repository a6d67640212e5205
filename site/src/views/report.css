p { margin: 0 }
.milestone { display: flex; align-items: center; gap: 0.35rem; color: var(--primary-text); font-weight: 650 }
