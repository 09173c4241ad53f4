/* It lies in an empty corner of the dial, so that nothing moves when it appears. */
.share {
  position: absolute;
  right: 0;
  bottom: 0;
  width: 4.75rem;
  min-height: 2.75rem;
  padding: 0;
  font-size: 0.75rem;
  line-height: 1.2;
  white-space: normal;
}

/* A phone's dial is narrower than the controls, and this lines up with those. */
@media (width < 40rem), (width <= 44rem) and (height >= 42rem) {
  .share { right: calc(50% - min(14rem, 50vw - 0.6rem)) }
}
