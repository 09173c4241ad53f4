/* The width is limited so that all three floors fit in a short window. */
.house {
  max-width: max(18rem, (100dvh - 5rem) * 0.54);
  margin-inline: auto;
  overflow: hidden;
  border-radius: 14px;
  background: #191a3a;
}

.rooms {
  display: grid;
  gap: 0.5rem;
  margin-inline: 4.5%;
  padding: 0.5rem;
  background: repeating-linear-gradient(#8e4a40 0 9px, #733a35 9px 10px);
}

.room {
  --wall: color-mix(in oklab, var(--relative) 24%, #171528);
  position: relative;
  border-radius: 4px;
  background: repeating-linear-gradient(90deg, #ffffff0a 0 12px, transparent 12px 24px) var(--wall);
}

svg { display: block; width: 100% }
.floor { fill: #0005 }
.chair { fill: color-mix(in oklab, var(--relative) 35%, #57233a) }
.sweater { fill: var(--relative) }
.legs, .stand, .cable, .vents { fill: none; stroke: #17152a; stroke-width: 2; stroke-linecap: round }
.legs { stroke-width: 11; stroke-linejoin: round }
.stand { stroke-width: 4 }
.cabinet { fill: #96613d }
.glass, .glow { fill: #dcecff }
.glow { mask-image: linear-gradient(to left, #0005, transparent) }

p { position: absolute; margin: 0 }
.who { top: 0.2rem; right: 1.1rem; font-size: 0.8rem }
.who b { color: var(--relative) }

.bubble {
  top: 32%;
  left: 33%;
  padding: 0.15em 0.6em;
  border-radius: 0.7em;
  background: var(--shout);
  color: var(--ink);
  font: italic 700 1.3rem/1.4 var(--font-heading);
  rotate: -4deg;
  transform-origin: left;
  animation: pop 0.35s var(--wait, 0s) cubic-bezier(0.3, 1.6, 0.5, 1) backwards;
}

.bubble::before {
  content: "";
  position: absolute;
  inset: 35% auto 25% -0.55em;
  width: 0.7em;
  background: inherit;
  clip-path: polygon(0 60%, 100% 0, 100% 100%);
}

.dad .bubble { --wait: 0.1s }
.pip .bubble { --wait: 0.2s }

@keyframes pop { from { scale: 0 } }

/* On a small screen the rooms go side by side, so that the shouts stay near the dial. */
@variant narrow {
  .house { max-width: 24rem }
  .rooms { grid-template-columns: repeat(3, minmax(0, 1fr)); gap: 0.3rem; margin: 0; padding: 0.3rem }
  svg { aspect-ratio: 8 / 7 }
  .who { right: 0.4rem }
  .who span { display: none }
  .bubble { top: auto; bottom: 0.4rem; left: 22%; font-size: 1rem }
  .bubble::before { inset: -0.45em auto auto 1.2em; height: 0.5em; clip-path: polygon(40% 0, 100% 100%, 0 100%) }
}

/* On a phone the roof joins them, so that a turn needs no scrolling. */
@variant compact {
  .house { display: grid; grid-template-columns: minmax(0, 1fr) minmax(0, 2fr); border-radius: 8px }
  .rooms { gap: 0.2rem; padding: 0.2rem }
  .who { top: 0; right: 0.25rem }
  .bubble { bottom: 0.15rem; left: 10%; padding: 0 0.5em; font-size: 0.9rem }
}

/* In a short window they get only the height that a turn can spare. */
@variant short {
  .house { max-width: none; height: clamp(3.5rem, 100svh - 15.75rem, 6.5rem) }
  .house, .rooms { grid-template-rows: minmax(0, 1fr) }
  svg { height: 100%; aspect-ratio: auto }
}
