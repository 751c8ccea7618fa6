.pigments { position: absolute; width: 0; height: 0 }
.plant, .head { display: block; overflow: visible }

[data-color=scarlet] { --color: #d93f22; --deep: #9c2012 }
[data-color=rose] { --color: #e56b8c; --deep: #b93562 }
[data-color=crimson] { --color: #b3122f; --deep: #6f0a22 }
[data-color=violet] { --color: #7d4fae; --deep: #4b287c }
[data-color=plum] { --color: #6a1d50; --deep: #3d0d30 }
[data-color=sable] { --color: #281624; --deep: #0d060d }
[data-ground=white] { --ground: #fffcf2 }
[data-ground=yellow] { --ground: #f7ce46 }

/* A plain petal is its color with the ground at its base, and a broken one is the other way round. */
.body { fill: var(--color) }
.wash { fill: var(--ground); opacity: 0.3 }
.marks { fill: var(--ground) }
.accents { fill: var(--deep); opacity: 0.3 }
[data-streak] .body { fill: var(--ground) }
[data-streak] .wash { fill: var(--color); opacity: 0.22 }
[data-streak] .marks { fill: var(--color) }
[data-streak] .accents { opacity: 1 }

.inside { fill: #3b2118; opacity: 0.2 }
.veins { fill: none; stroke: #2c1a14; stroke-width: 5; opacity: 0.14 }
.rim { stroke: #4a2b22; stroke-width: 8; stroke-opacity: 0.7; stroke-linejoin: round }
.stem { fill: none; stroke: #7c9a5e; stroke-width: 56; stroke-linecap: round }
.leaf { stroke: #35503a; stroke-width: 8; stroke-linejoin: round }
.mottle { fill: #d9dc96; opacity: 0.75 }
