.hint {
  display: grid;
  grid-template-columns: 1fr auto;
  column-gap: 0.4rem;
  align-items: center;
  padding: 0.2rem 0.6rem;
  border-radius: var(--radius);
  background: var(--panel);
  text-align: start;
  white-space: nowrap;
}

ul { grid-row: span 2; margin: 0; padding: 0; list-style: none; font-size: min(0.8rem, 3.5cqi); line-height: 1.25 }
li { margin: 0 }
b { color: var(--relative) }
svg { justify-self: center; height: 1.6rem }
p { margin: 0; color: var(--gold); font: italic 700 min(1.1rem, 4.8cqi)/1.2 var(--font-heading) }
