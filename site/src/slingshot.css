.ready { cursor: grab }
.ready:active { cursor: grabbing }

.band { fill: none; opacity: 0.3; stroke: #fff; stroke-linecap: round; stroke-width: 70 }
.resting { opacity: 0.5 }
.dot { fill: #fff }
.power { fill: none; stroke: #fff; stroke-linecap: round; stroke-width: 100 }
