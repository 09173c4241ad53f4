.aerial {
  fill: none;
  stroke: var(--chalk);
  stroke-width: var(--aerial-width, 4px);
  stroke-linecap: round;
  stroke-linejoin: round;
  transition: rotate 0.5s cubic-bezier(0.3, 1.25, 0.5, 1);
}

.aerial > * { vector-effect: non-scaling-stroke }
.tip { fill: #ff6f59; stroke: #ff6f59 }
