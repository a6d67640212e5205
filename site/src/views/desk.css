.desk { display: grid; gap: 0.7rem; font-size: 0.92rem }
.desk > div:empty { display: none }
.boats { display: flex; align-items: center; justify-content: space-between; gap: 0.5rem }
button.primary { min-height: 2.6rem; font-size: 1.05rem }

#advice {
  padding: 0.5rem 0.7rem;
  border-radius: var(--radius);
  background: light-dark(#fdf3d3, #3a3320);
}
