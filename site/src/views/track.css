path { fill: none }
.ballast { stroke: var(--ballast, #d9d0bb) }
.sleepers { stroke: #96795a }
.rails { stroke: #2c2a29 }
.end-marks { stroke: #1f3a2b }
