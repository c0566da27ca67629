.engraving { fill: none; stroke: rgb(50 26 6 / 0.3); stroke-width: 1.2 }
.engraving .border { stroke: rgb(50 26 6 / 0.55); stroke-width: 2.4 }
.dimple { fill: rgb(50 26 6 / 0.5); stroke: rgb(255 226 170 / 0.3) }

.used-room { fill: rgb(28 12 0 / 0.26) }

.cut { fill: none; stroke-linecap: round; stroke-linejoin: round }
.trench { stroke: #241204 }
.gleam { stroke: var(--gleam, #ffe9b8); stroke-width: 3.2 }

.boss { fill: #24160c; stroke: #e2b673; stroke-width: 3 }
.hub ellipse { fill: none; stroke: rgb(226 182 115 / 0.38); stroke-width: 1.3 }
.spindle { fill: #c99a55 }

.stud { transition: opacity 0.4s }
.stud.passed { opacity: 0.32 }
.setting { fill: #2a1706 }
.enamel { fill: var(--note) }
.stud text { fill: var(--on-note); font-weight: 700; text-anchor: middle; dominant-baseline: central }
