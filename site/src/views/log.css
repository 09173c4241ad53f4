.notebook {
  --row: 1.625rem;
  --head-row: 1.9rem;
  padding: 0 0.75rem 0.75rem;
  border-radius: 14px;
  background: #f7f1e1;
  color: var(--ink);
  font-variant-numeric: tabular-nums;
}

.heads, .rows { display: grid; grid-template-columns: 4.2rem repeat(3, minmax(0, 1fr)); gap: 0.4rem }

.heads {
  position: sticky;
  top: 0;
  z-index: 1;
  padding-block: 0.75rem 0.5rem;
  border-bottom: 2px solid var(--ink);
  background: inherit;
}

.legend {
  display: grid;
  grid-auto-rows: var(--head-row);
  gap: 3px;
  align-items: center;
  padding-block: 3px;
  font-size: 0.75rem;
  line-height: 1.1;
}

h2 { margin: 0; font: italic 700 1.3rem var(--font-heading) }

.rows { background: linear-gradient(to top, #ddd3b8 1px, transparent 1px) 0 0 / 100% var(--row) }
ol { margin: 0; padding: 0; list-style: none }
li, .origin { display: flex; align-items: center; height: var(--row); margin: 0; font-size: 0.875rem }
small { color: #5d586e; font-size: 0.7rem; font-weight: 400 }
.moves small, .origin small { width: 1.9rem }
.move[aria-current] { border-radius: 5px; background: var(--gold); box-shadow: -4px 0 var(--gold) }
.late small { color: #a3271b; font-weight: 700 }
.early { color: #5d586e; font-style: italic }

.origin { border-bottom: 1px solid #ddd3b8 }

.strip {
  align-self: start;
  margin-top: calc((var(--early-rows) - var(--lift)) * var(--row));
  transition: margin-top 0.3s;
}

.shout {
  border-block: 1px solid #f7f1e1;
  border-radius: 5px;
  background: var(--shout);
  font-weight: 600;
  animation: arrive 0.4s;
}

.awaited { border: 1px dashed #c4b999; border-radius: 5px; color: #6b657c; font-size: 0.75rem }
.strip small { width: 1.5rem; color: var(--ink); text-align: center }

@keyframes arrive { from { opacity: 0 } }

/* During play the log scrolls by itself, so that the controls stay under the pointer. */
@variant wide {
  @media screen {
    .notebook.open { max-height: calc(100dvh - 5rem); overflow-y: auto; scrollbar-width: thin }
    .move { scroll-margin-bottom: 0.75rem }
  }
}

@variant phone {
  .unplayed { display: none }
}
