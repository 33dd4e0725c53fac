.patch { width: 100%; max-width: 10rem; stroke-linecap: round }
.rod { stroke: #a9825a; stroke-width: 5 }
.thread { stroke: var(--primary); stroke-width: 2.5 }
.loose-thread { stroke: var(--primary); stroke-width: 1.5; stroke-dasharray: 2 4 }
.knot { fill: var(--primary) }
.cloth { fill: #5f8a6b; transform-origin: 80px 58px }
.stitches { fill: none; stroke: #fffaf0; stroke-width: 1.5; stroke-dasharray: 3 4 }
.warning .cloth { fill: #d0962b; rotate: 11deg }
.danger .cloth { fill: #b5503f; transform: translate(6px, 38px) skewX(-25deg) scaleY(.5) }
