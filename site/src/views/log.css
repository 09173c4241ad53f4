.notebook {
  --row: 1.7rem;
  padding: 0 0.75rem 0.75rem;
  border-radius: 14px;
  background: #f7f1e1;
  color: var(--ink);
  font-variant-numeric: tabular-nums;
}

.heads, .rows { display: grid; grid-template-columns: 4.2rem repeat(3, minmax(0, 1fr)); gap: 0.4rem }

.heads {
  position: sticky;
  top: 0;
  z-index: 1;
  padding-block: 0.75rem 0.5rem;
  border-bottom: 2px solid var(--ink);
  background: inherit;
}

h2, h3 { margin: 0; font-size: 1.15rem }
h2 small { display: block; font: 0.75rem var(--font-sans) }

.rows { background: linear-gradient(to top, #ddd3b8 1px, transparent 1px) 0 0 / 100% var(--row) }
ol { margin: 0; padding: 0; list-style: none }
li { display: flex; align-items: center; height: var(--row); margin: 0; font-size: 0.875rem }
small { color: #5d586e; font-size: 0.7rem; font-weight: 400 }
.moves small { width: 1.9rem }
.early { color: #5d586e; font-style: italic }

.strip { align-self: start; margin-top: calc(var(--early-rows) * var(--row)) }

.shout {
  border-block: 1px solid #f7f1e1;
  border-radius: 5px;
  background: var(--shout);
  font-weight: 600;
  animation: arrive 0.4s;
}

.shout small { width: 1.5rem; color: var(--ink); text-align: center }

@keyframes arrive { from { opacity: 0 } }

@media (max-width: 44rem) {
  .unplayed { display: none }
}
