.verdict { display: grid; gap: 0.4rem; justify-items: center; text-align: center }
h2 { margin: 0; outline: none; font: italic 700 1.6rem/1.15 var(--font-heading) }
p { margin: 0; color: var(--haze) }
.hindsight span { display: inline-block }

ul {
  display: grid;
  grid-template-columns: auto auto;
  gap: 0.15rem 1.25rem;
  margin: 0;
  padding: 0;
}

li { display: flex; gap: 0.4rem; align-items: center; margin: 0; color: #8790b8 }
li span { display: flex; font-size: 1.15rem }
.earned { color: var(--chalk) }
.earned :global(svg) { color: var(--gold); fill: var(--gold); animation: award 0.6s }

@keyframes award { from { scale: 0; rotate: -120deg } }
