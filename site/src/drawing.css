.yarn { fill: none; stroke-linejoin: round }
.casing { stroke: #111a33; stroke-opacity: 0.75; stroke-width: 270 }
.core, .coil { stroke: var(--dye); stroke-linecap: round; stroke-width: 140 }
.twist { stroke: #fff; stroke-dasharray: 110 170; stroke-linecap: round; stroke-opacity: 0.4; stroke-width: 45 }
.knot, .arrowhead { fill: var(--dye) }
.knot { stroke: #111a33; stroke-width: 50 }

.peg circle { fill: url(#pearl) }

.peg text {
  dominant-baseline: central;
  fill: #1b2848;
  font-size: 660px;
  font-weight: 700;
  text-anchor: middle;
}

/* A picture is small, so it has bolder lines and less detail. */
.picture {
  aspect-ratio: 1;
  background: radial-gradient(circle at 42% 35%, #2c3f68, #1b2848 75%);
  border: 5px solid #d9b072;
  border-radius: 50%;
  box-shadow: 0 0 0 1px #9c713555, 0 4px 10px #2a1a0030;
  display: block;
  height: auto;
  width: 100%;
}

.picture .casing { stroke: var(--cloth); stroke-opacity: 1; stroke-width: 520 }
.picture .core { stroke-width: 220 }
.picture .coil { scale: 1.3; stroke-width: 180; transform-box: fill-box; transform-origin: center }
.picture .twist { display: none }
.picture .knot { stroke: var(--dye); stroke-width: 260 }
.picture .peg circle { fill: #f6efdf }
.picture .peg text { font-size: 780px }
