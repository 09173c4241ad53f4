.controls {
  container-type: inline-size;
  display: grid;
  grid-template-columns: minmax(0, 4fr) minmax(0, 7fr) minmax(0, 6fr);
  gap: 0.5rem;
  width: min(100%, 28rem);
  margin-inline: auto;
}

.aiming { display: grid; grid-column: 1 / -1; grid-template-columns: auto 1fr auto; gap: inherit }
button { min-height: 2.75rem; font-size: 1rem; touch-action: manipulation }
.controls > button { padding: 0 0.25rem; line-height: 1.1; white-space: normal }

@container (width < 27rem) {
  .controls > button :global(svg) { display: none }
}

/* While it can't be pressed, this button is an instruction, and has to stay readable. */
.primary:disabled { border: 1px dashed var(--haze); background: none; color: var(--chalk); opacity: 1 }
