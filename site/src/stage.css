.stage {
  display: block;
  width: 100%;
  background: linear-gradient(light-dark(#a9dcf2, #1a2140), light-dark(#fdf0d5, #4a3a5e) 85%);
}

/* A narrow screen shows only part of the picture, and follows the roller. */
@media (width < 640px) {
  .stage {
    width: 640px;
    max-width: none;
    margin-left: calc((100% - 640px) * var(--progress));
  }
}

.clouds { fill: light-dark(#ffffffb0, #ffffff14); }
.town { fill: light-dark(#8fb4cc40, #10142a70); }
.road { fill: #3a4152; }
.road-line { stroke: #ffffff38; stroke-width: 3; stroke-dasharray: 36 28; }

.layer { fill: var(--part); stroke: var(--outline); stroke-width: 2.5; stroke-linejoin: round; }
.bread { fill: #e9b877; }
.notes { fill: color-mix(in oklab, var(--part) 28%, #14101c); }
.filling text { fill: var(--part-text); font-size: 18px; font-weight: 700; }

.ribbon path { stroke: var(--part); stroke-width: 14; }
.crumb { fill: var(--part); stroke: var(--outline); stroke-width: 1.2; }

.toothpick path { stroke: #fff3d6; stroke-width: 4; stroke-linecap: round; }
.olive { fill: #8aa53a; stroke: var(--outline); stroke-width: 2.5; }
.pimento { fill: #e5484d; }
