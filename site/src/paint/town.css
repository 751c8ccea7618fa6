.skyline { position: absolute; inset: 0; width: 100%; height: 100% }
.cloud { fill: #fff; opacity: 0.6 }
.far, .sails { fill: var(--distance) }
.tree { fill: var(--foliage); transition: fill 0.7s }
.house { fill: #b18a76 }
.house.pale { fill: #c3a48c }
.windows { fill: #f7eed6; opacity: 0.8 }
.sails { rotate: 24deg }

@media (width < 640px) {
  .cloud { display: none }
}
