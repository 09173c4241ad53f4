.cell {
  fill: none;
  stroke: var(--relative);
  stroke-width: 25;
  opacity: 0.12;
  transition: opacity 0.4s;
}

.open { cursor: pointer }
.open .cell:not(.lit):hover { opacity: 0.3 }
.cell.lit { opacity: 0.9 }
.caption { fill: var(--relative); font-size: 16px; text-anchor: middle; pointer-events: none }

.mast { fill: none; stroke: var(--relative); stroke-width: 2; stroke-linecap: round; pointer-events: none }
.mast circle { fill: var(--night) }
.reach { stroke-width: 4 }
