.guesses {
  display: grid;
  grid-template-columns: minmax(0, 1fr);
  grid-auto-rows: var(--head-row);
  gap: 3px;
  padding: 3px;
  border-radius: 8px;
  background: var(--relative);
  text-align: center;
}

h3 { align-self: center; margin: 0; font: 700 1.1rem var(--font-heading) }

.stepper {
  display: grid;
  grid-template-columns: 1fr 1.3rem 1fr;
  align-items: center;
  font-weight: 700;
}

button, select {
  height: 100%;
  min-width: 0;
  min-height: 0;
  padding: 0;
  border: 0;
  border-radius: 5px;
  background-color: #fffb;
  color: inherit;
  touch-action: manipulation;
}

select { background-image: none; appearance: none; font-size: 0.85rem; text-align: center; cursor: pointer }

.answer { align-content: center; margin: 0; border-radius: 5px; background: #fffb; font-size: 0.85rem }
del { color: #a3271b }
