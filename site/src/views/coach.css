.coach { width: min(100%, 29rem); margin-inline: auto; text-align: center }
h2 { margin: 0 0 0.2rem; font: italic 700 1.3rem var(--font-heading) }

/* There's room for the longest advice or hint, so the dial doesn't jump under the pointer. */
.words { min-height: 3lh; font-size: 0.95rem; line-height: 1.35 }
p { margin: 0; color: var(--haze); text-wrap: balance }
.displaced { font-size: 0.85rem; line-height: 1.25; text-align: center }

@media (max-width: 44rem), (40rem <= width <= 70rem) and (height < 42rem) {
  h2 { font-size: 1.15rem }
  .words { font-size: 0.9rem; line-height: 1.3 }
}
