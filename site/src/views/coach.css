.coach { container-type: inline-size; width: min(100%, 29rem); margin-inline: auto; text-align: center }
h2 { margin: 0 0 0.2rem; font: italic 700 1.3rem var(--font-heading) }

/* These heights are fixed, so that no button jumps from under the pointer. The words shrink to fit. */
.words { height: 3lh; font-size: 0.95rem; line-height: 1.35 }
.words > p { font-size: min(1em, 4.1cqi) }
.displaced { height: 3lh; font-size: 0.85rem; line-height: 1.25; text-align: center }
p { margin: 0; color: var(--haze); text-wrap: balance }

@variant compact {
  h2 { font-size: 1.15rem }
  .words { font-size: 0.9rem; line-height: 1.3 }
}
