<svg xmlns="http://www.w3.org/2000/svg" width="160" height="160">
  <filter id="snow" x="0" y="0" width="1" height="1" color-interpolation-filters="sRGB">
    <feTurbulence type="fractalNoise" baseFrequency="0.45 0.75" stitchTiles="stitch"/>
    <feColorMatrix values="2.4 0 0 0 -0.7  2.4 0 0 0 -0.7  2.4 0 0 0 -0.67  0 0 0 0 1"/>
  </filter>
  <rect width="160" height="160" filter="url(#snow)"/>
</svg>
