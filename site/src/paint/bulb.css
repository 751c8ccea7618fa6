.bulb { display: block; overflow: visible }
.tunic { fill: #cf8a45; stroke: #4a2a14; stroke-width: 1.2; stroke-linejoin: round }
.offset { fill: #e6b676; stroke-width: 2 }
.sick .tunic { fill: #c2a98a }
.flesh { fill: #f8e8c4; opacity: 0.8 }
.blemish { fill: #8c1c33; opacity: 0.8 }
.grain { fill: none; stroke: #6d3c18; stroke-width: 0.8; opacity: 0.55 }
.roots { fill: none; stroke: #c9ae7e; stroke-width: 1.3; stroke-linecap: round }
