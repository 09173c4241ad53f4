.page { max-width: 92rem; margin-inline: auto; padding: 0 1.25rem 1rem; background: none }

main {
  display: grid;
  grid-template-columns: minmax(0, 3fr) minmax(0, 4fr) 24rem;
  gap: 1.5rem;
  align-items: start;
}

main.bolted { grid-template-columns: minmax(0, 6fr) minmax(0, 5fr) 22rem; gap: 1.25rem }

/* These stay in sight beside a log that has grown longer than the window. */
.downstairs, .rooftop { position: sticky; top: 0.5rem }
.rooftop { --around-dial: 22rem; display: grid; gap: 0.75rem }
.bolted .rooftop { --around-dial: 23rem }

@variant narrow {
  main, main.bolted { grid-template: auto 1fr / minmax(0, 1fr) 23rem; gap: 0.75rem 1.25rem }
  .downstairs { position: static }
  .rooftop { grid-area: 1 / 1 / span 2 }
}

/* The log gives way here, so that the dial and a hint have as much room as on a phone. */
@variant cramped {
  .page { padding-inline: 0.6rem }
  main { grid-template-columns: minmax(21.25rem, 1fr) minmax(0, 23rem); column-gap: 0.6rem }
}

@variant phone {
  main, main.bolted { grid-template: none / minmax(0, 1fr); gap: 0.4rem }
  .rooftop { position: static; grid-area: auto; gap: 0.3rem }

  /* The replay's slider comes between the dial and the screens, since it moves both. */
  .bolted .rooftop { order: -1 }
}

/* Something that's taller than the window would stick with part of it out of reach. */
@variant low {
  .bolted .rooftop { position: static }
}

/* In a short window, such as a phone held sideways, the dial stays on the left while the rest scrolls. */
@variant short {
  .page { padding-inline: 0.6rem }

  main:not(.bolted) {
    grid-template: none / min(100svh - 3.25rem, 100vw - 24.5rem) minmax(0, 29rem);
    gap: 0.3rem 1.5rem;
    justify-content: center;

    .rooftop { display: contents }
    > :global(*), .rooftop > :global(*) { grid-column: 2 }
    .rooftop > :global(.dial) { position: sticky; top: 0.25rem; grid-area: 1 / 1 / span 5; width: 100% }
  }
}
