.paving { fill: #ecdcb9 }
.cobbles { fill: none; stroke: #c9b183; stroke-width: 2; opacity: .3 }
.inlay { fill: none; stroke: #d3ba8a; stroke-width: 16; stroke-dasharray: 34 6; opacity: .3 }
.wall { fill: none; stroke: #8b7556; stroke-width: 14; stroke-linejoin: round }

.roof { fill: #c8714e; stroke: #5f3b2a; stroke-width: 3 }
.roof-1 .roof { fill: #d39a5c }
.roof-2 .roof { fill: #8d8f9b }
.roof-3 .roof { fill: #b25c47 }
.tiles { stroke: #0002; stroke-width: 4; stroke-dasharray: 20 5 }
.shade { fill: #0003 }
.chimney { fill: #4a3b35; stroke: #e4d3b4; stroke-width: 6 }

.shadow { fill: #5a3d1530 }
.masonry { fill: #b9ab94; stroke: #6e604c; stroke-width: 4 }
.battlements { fill: none; stroke: #ded3be; stroke-width: 12; stroke-dasharray: 1.3 .7 }
.tower-roof { fill: #8f2f22; stroke: #e9b949; stroke-width: 2; stroke-linejoin: round }
.tower-roof.lit { fill: #b8402c }
.drum { fill: #4a2418 }
.drum-studs { fill: none; stroke: #e9b949; stroke-width: 4; stroke-dasharray: 0 1; stroke-linecap: round }
.drum-skin { fill: #f7e7c3 }
.drumstick path { stroke: #8c5a35; stroke-width: 5; stroke-linecap: round }
.drumstick circle { fill: #b8402c }

.leaves-dark { fill: #4d7c45 }
.leaves { fill: #659552 }
.leaves-light { fill: #7dab5f }
.blossom { fill: #fdeee6 }

.water { fill: #5b9fb5; stroke: #6e604c; stroke-width: 5 }
.ripples { fill: none; stroke: #d7eef2; stroke-width: 6; stroke-linecap: round }
.awning { fill: var(--linen); stroke: #6e604c; stroke-width: 4 }
.awning-stripes { fill: none; stroke: #a8584b; stroke-width: 96; stroke-dasharray: 1 1 }
