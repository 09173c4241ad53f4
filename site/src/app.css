.page { max-width: 92rem; margin-inline: auto; padding: 0 1.25rem 1rem; background: none }

main {
  display: grid;
  grid-template-columns: minmax(0, 3fr) minmax(0, 4fr) 24rem;
  gap: 1.5rem;
  align-items: start;
}

main.bolted { grid-template-columns: minmax(0, 6fr) minmax(0, 5fr) 22rem; gap: 1.25rem }

/* These stay in sight beside a log that has grown longer than the window. */
.downstairs, .rooftop { position: sticky; top: 0.5rem }
.rooftop { display: grid; gap: 0.75rem }
