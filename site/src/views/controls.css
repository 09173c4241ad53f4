.controls {
  display: grid;
  grid-template-columns: 1fr 1fr;
  gap: 0.5rem;
  width: min(100%, 24rem);
  margin-inline: auto;
}

.aiming { display: grid; grid-column: 1 / -1; grid-template-columns: auto 1fr auto; gap: inherit }
button { min-height: 2.75rem; font-size: 1rem; touch-action: manipulation }

/* While it can't be pressed, this button is an instruction, and has to stay readable. */
.primary:disabled { border: 1px dashed var(--haze); background: none; color: var(--chalk); opacity: 1 }
