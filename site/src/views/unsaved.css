/* It's in sight however far the page is scrolled, and neither moves nor blocks a control. */
.unsaved {
  position: fixed;
  top: 0;
  left: 50%;
  translate: -50%;
  z-index: 2;
  display: flex;
  gap: 0.4rem;
  align-items: center;
  margin: 0;
  padding: 0.1rem 0.8rem;
  border-radius: 0 0 var(--radius) var(--radius);
  background: #a3271b;
  color: var(--chalk);
  font-size: 1rem;
  font-weight: 700;
  pointer-events: none;
}

@variant narrow {
  .unsaved { left: 0.6rem; translate: none; padding-block: 0; font-size: 0.85rem }
}
