.coach { max-width: 29rem; margin-inline: auto; text-align: center }
h2 { margin: 0 0 0.2rem; font: italic 700 1.3rem var(--font-heading) }

/* There's room for the longest advice, so the dial doesn't jump under the pointer. */
p { min-height: 3lh; margin: 0; color: var(--haze); font-size: 0.95rem; line-height: 1.35; text-wrap: balance }
