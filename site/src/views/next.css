.next { display: grid; grid-template-columns: 1fr 1fr; gap: 0.5rem }
.next > * { min-height: 2.75rem; font-size: 1rem }
