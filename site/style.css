@import "stet/look";
@import "./layouts.css";

@palette { color: #5566c8; buttons: ink }

/* Each view has its own sheet beside it. This one has what they share. */
:root {
  --night: #11162b;
  --panel: #1b2242;
  --line: #39436f;
  --chalk: #f4efe2;
  --haze: #aab2d6;
  --ink: #2a2740;
  --gold: #f5d76e;
  --better: #8fe3a8;
  --worse: #ff9d8f;
  --same: #ddd8cc;
  --radius: 10px;
  --font-heading: "Iowan Old Style", "Palatino Linotype", Georgia, serif;
}

html, body { background: var(--night); color: var(--chalk) }
dialog, .toast { background: var(--panel) }

/* The notice of a failed save has a button that says "Dismiss", and needs no other way to go. */
.toast:has(button:not(.toast-dismiss)) :is(.toast-dismiss, kbd) { display: none }

/* A pile that's too tall for the window scrolls. The margin lets a toast slide in with no scrollbar. */
.toasts { overflow-y: auto }
.toast:last-child { margin-bottom: 0.5rem }

/* A toast keeps to the house's column. On the right, it would cover the log's newest rows. */
@variant wide {
  .toasts { --toasts-inset: auto auto 0.5rem 1.25rem; width: min(21rem, 26vw) }
}

/* In a smaller window, only the masthead can be spared. "Not saved" has its top left corner. */
@variant narrow {
  .toasts { --toasts-inset: 0 0.6rem auto auto; width: fit-content; max-width: calc(100vw - 9rem) }
  .toast { margin-top: 0.25rem; padding-block: 0.25rem; line-height: 1.25 }
}

@variant small-phone {
  .toasts { --toasts-inset: 1.25rem 0.6rem auto; width: auto; max-width: none }
}

/* Stet's notices have colors of their own. */
:where(button:not(.primary, .ghost, .plain, #notices *)) { background: var(--panel); border-color: var(--line) }
:where(button:not(.primary, .plain, #notices *):enabled:hover) { background: var(--line) }

.gran { --relative: #c9a2ff }
.dad { --relative: #ffc45e }
.pip { --relative: #6fd3ff }

.better { --shout: var(--better) }
.worse { --shout: var(--worse) }
.same { --shout: var(--same) }

@media (prefers-reduced-motion: reduce) {
  *, ::before, ::after { animation: none !important; transition: none !important }
}
