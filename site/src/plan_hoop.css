.laying-out { border-radius: 50%; cursor: pointer }
.chosen { fill: none; stroke: #fff; stroke-width: 90 }
.fault { fill: #ff625740; stroke: #ff6257; stroke-dasharray: 160 240; stroke-linecap: round; stroke-width: 100 }
