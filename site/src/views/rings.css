.cell {
  fill: none;
  stroke: var(--relative);
  stroke-width: 25;
  opacity: 0.12;
  transition: opacity 0.4s;
}

.cell.lit { opacity: 0.9 }
.caption { fill: var(--relative); font-size: 16px; text-anchor: middle; pointer-events: none }
