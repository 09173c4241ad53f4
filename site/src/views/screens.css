.screens { display: grid; gap: 0.75rem }

.television {
  display: grid;
  grid-template-columns: minmax(0, 1fr) minmax(0, 1fr);
  gap: 0.75rem;
  align-items: start;
  padding: 0.75rem;
  border-radius: 14px;
  background: color-mix(in oklab, var(--relative) 16%, var(--night));
}

.cabinet {
  padding: 0.55rem 0.55rem 0.2rem;
  border-radius: 14px;
  background: linear-gradient(#84532f, #5c3820);
  box-shadow: inset 0 1px #fff4, 0 4px 10px #0006;
}

h3, p { margin: 0 }
h3 { color: var(--relative); font: 700 1.1rem var(--font-heading) }
.remark { min-height: 2lh; margin-bottom: 0.25rem; font-size: 0.85rem; line-height: 1.25 }
.reading { padding-block: 0.2rem; font-size: 0.8rem; text-align: center }
.reading::before { content: "● " / ""; color: var(--worse) }
.watchable .reading::before { color: var(--better) }

.filmstrip { display: grid; grid-template-columns: repeat(5, minmax(0, 1fr)); gap: 4px }
.frame { display: block; min-height: 0; padding: 0; border-radius: 4px; cursor: pointer }
.frame:not(.watchable) > :global(*) { opacity: 0.6 }
.frame[aria-current] { outline: 2px solid var(--gold); outline-offset: 1px }

.transport { display: grid; grid-template-columns: 6.5rem 1fr 6.5rem; gap: 0.6rem; align-items: center }
.transport input { width: 100%; min-width: 0; accent-color: var(--gold) }
.moment { font-variant-numeric: tabular-nums; white-space: nowrap }
