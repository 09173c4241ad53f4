header { display: flex; flex-wrap: wrap; gap: 0.25rem 0.75rem; align-items: center; padding-block: 0.75rem }
h1 { margin: 0; font: italic 700 1.75rem/1.2 var(--font-heading) }
h1 span { color: var(--shout) }
.roof { margin: 0.35rem auto 0 0; color: var(--haze) }

nav { display: flex; padding: 3px; border-radius: 99px; background: var(--panel) }
nav a { padding: 0.3rem 0.8rem; border-radius: inherit; color: var(--haze); text-decoration: none }
nav a:hover { color: var(--chalk) }
nav a[aria-current] { background: var(--line); color: var(--chalk) }
nav small { color: var(--gold) }

@variant compact {
  header { gap: 0 0.25rem; padding-block: 0.3rem }
  h1 { margin-right: auto; font-size: 1.35rem }
  .roof { margin: 0; font-size: 0.8rem }
  nav { margin-right: auto }

  /* Only the icons show, and screen readers still get the words. */
  header > :global(button) { gap: 0; width: 2.5rem; height: 2.5rem; padding: 0; font-size: 0 }
  header > :global(button svg) { width: 1.25rem; height: 1.25rem }
}

@variant short {
  header { flex-wrap: nowrap; gap: 0.5rem; height: 3rem; padding-block: 0; white-space: nowrap }
  h1, nav { margin-right: 0 }
  .roof { margin-right: auto; line-height: 1.1; white-space: normal }
}
