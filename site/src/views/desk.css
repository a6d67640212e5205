.desk { display: grid; gap: 0.7rem; font-size: 0.92rem }
.boats, .heading { display: flex; align-items: center; justify-content: space-between; gap: 0.5rem }
button.primary { min-height: 2.6rem; font-size: 1.05rem }

#warning { border-color: light-dark(#5b2a9d, #a98be0) }

#storm {
  display: flex;
  align-items: center;
  gap: 0.3rem;
  padding: 0.1rem 0.5rem;
  border-radius: 1rem;
  background: #5b2a9d;
  color: #fff;
  font-size: 0.8rem;
  white-space: nowrap;
}

/* These keep their heights, so that the button below stays under the pointer from year to year. */
#outlook { min-height: 2lh }

#advice {
  display: grid;
  align-content: center;
  gap: 0.2rem;
  min-height: calc(4lh + 1rem);
  padding: 0.5rem 0.7rem;
  border-radius: var(--radius);
  background: light-dark(#fdf3d3, #3a3320);
}
