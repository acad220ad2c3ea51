.sweater { display: block; width: 100%; height: 100% }
path { stroke: rgb(0 0 0 / 22%); stroke-width: .5; stroke-linejoin: round }
.unpicked { fill: #dcdcdc; stroke: #777; stroke-dasharray: 2 1.5 }
.teeth { stroke: #c9c4b8; stroke-width: 2; stroke-dasharray: 1.2 .7 }
