.scene { --aerial-width: 2.5px; display: block; width: 100% }

.night { fill: #1d2553; transition: opacity 1s }
.night circle, .moon { fill: #fff3cf }
.skyline { fill: #191a3a }
.brick { fill: #8e4a40 }
.coping { fill: #b5705c }
.slates { fill: #434a73 }
.courses { stroke: #30365a; stroke-width: 2; stroke-dasharray: 22 3 }
.mast { stroke: #c6c9da; stroke-width: 4 }
.cat, .eye { fill: #101226 }

.legs, .arms, .sleeve, .wind { fill: none; stroke-linecap: round; stroke-linejoin: round }
.legs { stroke: #1a1f3d; stroke-width: 11 }
.arms { stroke: #3f9a78; stroke-width: 8 }
.coat { fill: #33836a }
.skin { fill: #e9b48f }
.wool { fill: #ff6f59 }
.cardigan { fill: #5f86c9 }
.sleeve { stroke: #5f86c9; stroke-width: 7 }
.picket { fill: #96613d }

.breezy { --gust: 5s }
.gale { --gust: 1.6s }
.scarf { transform-origin: 172px 123px; animation: flutter calc(var(--gust) / 8) infinite alternate }
.wind { stroke: #fff4; stroke-dasharray: 60 340; animation: blow var(--gust) linear infinite }
.calm .wind { display: none }

@keyframes flutter { to { rotate: 12deg } }
@keyframes blow { from { translate: -400px } to { translate: 480px } }

@variant narrow {
  .scene { aspect-ratio: 360 / 192 }
}

@variant compact {
  .scene { --aerial-width: 1.25px; height: 100%; aspect-ratio: auto }
}
