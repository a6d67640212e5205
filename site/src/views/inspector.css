#inspector { position: absolute; inset: 0.7rem 0.7rem auto; pointer-events: none }

.square {
  display: flex;
  flex-wrap: wrap;
  align-items: center;
  justify-content: space-between;
  gap: 0.2rem 1rem;
  max-width: 39rem;
  min-height: 3.4rem;
  margin-inline: auto;
  padding: 0.35rem 1rem;
  border-radius: 14px;
  background: rgb(16 42 56 / 0.88);
  color: #fdf8ec;
  font-size: 0.88rem;
  line-height: 1.3;
}

p { flex: 1 1 18rem; display: grid; margin: 0 }
#exposure { color: #d9c8ff }
#lee { color: #ffec96 }
b { font-size: 1rem }
small, dt { color: #a9c9d6; font-size: 0.75rem; font-weight: 400 }
dl { display: flex; gap: 0.6rem; margin: 0; text-align: center }
dl div { display: grid }
dd { margin: 0; font-size: 1.15rem; font-weight: 650 }

@media (width < 48rem) {
  #inspector { inset: 0.3rem 0.3rem auto }
  .square { padding: 0.3rem 0.6rem; font-size: 0.8rem }
  p { display: block }
  b, span { margin-inline-end: 0.4rem }
  b { font-size: 0.85rem }
  dl div { display: flex; align-items: baseline; gap: 0.2rem }
  dt { font-size: 0.7rem }
  dd { font-size: 0.9rem }
}
