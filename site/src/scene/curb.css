.lane { stroke: #c9b46a; stroke-width: 7; stroke-dasharray: 70 60 }
.shadow { fill: #0b0d16; opacity: 0.42; fill-rule: evenodd }
