.dial {
  position: relative;
  width: min(100%, max(clamp(15rem, 100dvh - 17rem, 21rem), 100dvh - var(--around-dial)));
  margin-inline: auto;
  user-select: none;
}

svg { display: block; width: 100% }
.face { fill: var(--panel); stroke: var(--line) }
.tick { stroke: var(--line); stroke-width: 2 }
.marking { fill: var(--haze); font-size: 14px; text-anchor: middle; dominant-baseline: central }
.hub { fill: var(--panel); stroke: var(--chalk); stroke-width: 4 }
.sweet { fill: var(--gold); opacity: 0.6 }
.half { fill: var(--shout); opacity: 0.3 }
.divide { stroke: var(--chalk); stroke-width: 2; stroke-dasharray: 6 5; pointer-events: none }
.aim { fill: var(--night); stroke: var(--better); stroke-width: 4; stroke-linecap: round }

.knob { position: absolute; inset: 25.5%; border-radius: 50%; cursor: grab; touch-action: none }
.knob:active { cursor: grabbing }

/* Unlike dvh, svh doesn't resize the dial as a phone's address bar comes and goes. */
@variant phone {
  .dial { width: min(100%, max(18rem, 100svh - var(--around-dial))) }
}
