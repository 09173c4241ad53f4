.picture { position: relative; display: block; overflow: hidden; border-radius: 9% / 12%; background: #222 }
svg { display: block; width: 100%; height: auto }
.snow { position: absolute; inset: 0; background: url(./snow.svg) }
.lost svg { filter: grayscale(0.85) }

.limbs, .crowd, .stars { fill: none; stroke-width: 5; stroke-linecap: round; stroke-linejoin: round }
.crowd { stroke-dasharray: 0 9 }
.stars { stroke: #fff; stroke-width: 2; stroke-dasharray: 1 39 }

.moving .snow { inset: -100px 0 0 -70px; animation: hiss 0.5s steps(5) infinite }
.moving.lost svg { animation: tear 2.2s infinite }
.moving .ball { animation: shoot 1.3s ease-out infinite alternate }
.moving .fish { animation: swim 2.2s ease-in-out infinite alternate }
.moving .stars { animation: climb 0.9s linear infinite }
.moving .flame { animation: burn 0.2s infinite alternate }

@keyframes hiss { to { translate: 70px 100px } }
@keyframes tear { 80% { transform: none } 86% { transform: skewX(14deg) translateY(-9%) } }
@keyframes shoot { to { translate: 56px -28px } }
@keyframes swim { to { translate: -14px 9px } }
@keyframes climb { to { translate: 0 40px } }
@keyframes burn { to { scale: 0.85 0.9 } }
