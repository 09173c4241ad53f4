header { display: flex; flex-wrap: wrap; gap: 0.25rem 0.75rem; align-items: center; padding-block: 0.75rem }
h1 { margin: 0; font: italic 700 1.75rem/1.2 var(--font-heading) }
h1 span { color: var(--shout) }
.roof { margin: 0.35rem auto 0 0; color: var(--haze) }

nav { display: flex; padding: 3px; border-radius: 99px; background: var(--panel) }
nav a { padding: 0.3rem 0.8rem; border-radius: inherit; color: var(--haze); text-decoration: none }
nav a:hover { color: var(--chalk) }
nav a[aria-current] { background: var(--line); color: var(--chalk) }
nav small { color: var(--gold) }
