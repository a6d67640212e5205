.caption {
  position: absolute;
  inset: 0.8rem 0.8rem auto;
  display: flex;
  align-items: center;
  justify-content: space-between;
  gap: 1rem;
  max-width: 34rem;
  margin-inline: auto;
  padding: 0.45rem 0.5rem 0.45rem 1.1rem;
  border-radius: 14px;
  background: rgb(16 42 56 / 0.88);
  color: #fdf8ec;
}

p { margin: 0; font: 1.15rem var(--font-heading) }
