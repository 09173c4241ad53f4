@import "stet/look";

@palette { color: #5566c8; buttons: ink }

/* Each view has its own sheet beside it. This one has what they share. */
:root {
  --night: #11162b;
  --panel: #1b2242;
  --line: #39436f;
  --chalk: #f4efe2;
  --haze: #aab2d6;
  --ink: #2a2740;
  --gold: #f5d76e;
  --better: #8fe3a8;
  --worse: #ff9d8f;
  --same: #ddd8cc;
  --radius: 10px;
  --font-heading: "Iowan Old Style", "Palatino Linotype", Georgia, serif;
}

html, body { background: var(--night); color: var(--chalk) }
dialog, .toast { background: var(--panel) }

/* The notice of a failed save has a button that says "Dismiss", so it needs no × as well. */
.toast:has(button:not([aria-label])) button[aria-label] { display: none }

/* On the right, a toast would cover the log's newest rows. */
@media (width > 70rem) {
  .toasts { --toasts-inset: auto auto 1rem 1.25rem }
}

/* Stet's notices have colors of their own. */
:where(button:not(.primary, .ghost, .plain, #notices *)) { background: var(--panel); border-color: var(--line) }
:where(button:not(.primary, .plain, #notices *):enabled:hover) { background: var(--line) }

.gran { --relative: #c9a2ff }
.dad { --relative: #ffc45e }
.pip { --relative: #6fd3ff }

.better { --shout: var(--better) }
.worse { --shout: var(--worse) }
.same { --shout: var(--same) }

@media (prefers-reduced-motion: reduce) {
  *, ::before, ::after { animation: none !important; transition: none !important }
}
