.help { width: 36rem }
h2 { outline: none; font: italic 700 1.5rem var(--font-heading) }
ol { display: grid; gap: 0.5rem }
ol b { color: var(--gold) }
ul { padding: 0; color: var(--haze); list-style: none }
p { color: var(--chalk) }
