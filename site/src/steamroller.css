.paint, .iron, .steel, .brass, .casing {
  stroke: var(--outline);
  stroke-width: 3;
  stroke-linejoin: round;
}

.paint { fill: var(--roller); }
.iron { fill: #303748; }
.steel { fill: #c3cad6; }
.brass { fill: #ffd873; }
.casing { fill: #efe6d2; }

.pole, .spokes, .wave, .face, .rivets { fill: none; stroke: #303748; stroke-width: 5; }
.pole { stroke: light-dark(#303748, #8a93a8); }
.wave { stroke: #fff6e6; stroke-width: 4; }
.face { stroke: #7dffa8; stroke-width: 3.5; }
.rivets { stroke: #7b8599; stroke-width: 7; stroke-linecap: round; stroke-dasharray: 0 1; }

.steam { fill: #fff; opacity: 0.85; transform-box: fill-box; transform-origin: center; }
.second { transform: translate(-20px, -20px) scale(1.3); opacity: 0.7; }
.third { transform: translate(-50px, -36px) scale(1.6); opacity: 0.5; }

@media (prefers-reduced-motion: no-preference) {
  .moving .body { animation: chug 0.13s steps(2) infinite alternate; }
  .moving .steam { animation: puff 0.9s linear infinite; }
  .moving .second { animation-delay: -0.3s; }
  .moving .third { animation-delay: -0.6s; }
}

@keyframes chug {
  to { transform: translateY(-2px); }
}

@keyframes puff {
  from { transform: scale(0.6); opacity: 0.95; }
  to { transform: translate(-90px, -50px) scale(2.1); opacity: 0; }
}
