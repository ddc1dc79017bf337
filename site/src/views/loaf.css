svg { flex: none; width: 2.1rem; height: 1.3rem }
path { stroke-linecap: round; stroke-linejoin: round }
.crust { fill: #cf8a43; stroke: #7c3f16; stroke-width: 1.2 }
.score { fill: none; stroke: #fff0cf; stroke-width: 1.8 }
