.sidewalk { display: flex; flex-wrap: wrap; gap: 4px 16px }
fieldset { margin: 0 }

.pad { display: grid; grid-template: "counterclockwise north clockwise" "west south east"; gap: 4px }
.pad button { width: 44px; touch-action: manipulation }
.north { grid-area: north }
.east { grid-area: east }
.south { grid-area: south }
.west { grid-area: west }
.clockwise { grid-area: clockwise; color: var(--taxi) }
.counterclockwise { grid-area: counterclockwise; color: var(--taxi) }
