/* It lies in an empty corner of the dial, so that nothing moves when it appears. The corner begins
   79% across and 85% down, so on a small dial it sticks out, and doesn't cover a ring or a label. */
.share {
  position: absolute;
  top: max(100% - 2.75rem, 85%);
  left: max(var(--edge, 100%) - 4.5rem, 79%);
  width: 4.5rem;
  min-height: 2.75rem;
  padding: 0;
  font-size: 0.75rem;
  line-height: 1.2;
  white-space: normal;
}

/* A phone's dial is narrower than the controls, and this lines up with those. */
@variant phone {
  @variant not-short {
    .share { --edge: calc(50% + min(14rem, 50vw - 0.6rem)) }
  }
}
