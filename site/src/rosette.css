svg { flex: none; width: var(--ribbon-width, 1.5rem) }

.gold { --light: #f7c93b; --dark: #c48a10 }
.silver { --light: #d3d9e0; --dark: #8a94a1 }
.bronze { --light: #d9935a; --dark: #9a5a28 }

.tails { fill: #c2352a }
.pleat { fill: var(--light); stroke: var(--dark); stroke-width: 1.5 }
.button { fill: var(--cream); stroke: var(--dark); stroke-width: 2 }
.wedge { fill: #fbd95f; stroke: #a8700e; stroke-width: 2; stroke-linejoin: round }
.hole { fill: #a8700e }
