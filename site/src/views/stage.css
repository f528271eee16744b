.room { fill: transparent; stroke-width: 5; cursor: pointer; outline: none; }
.room:hover { fill: #fff8dc30; }
.room.locked { stroke: #e0a938; stroke-dasharray: 12 6; }
.room[aria-pressed="true"] { stroke: #ffd94a; stroke-dasharray: none; }
.room:focus-visible { stroke: white; stroke-width: 8; }

.trail, .padlock { pointer-events: none; }
.trail { fill: none; stroke-linecap: round; stroke-linejoin: round; stroke-dasharray: 0 16; }
.padlock { fill: #ffd94a; stroke: var(--walnut); stroke-width: 2; }

@media (prefers-reduced-motion: no-preference) {
  .trail { animation: walk 0.5s linear infinite; }
}

@keyframes walk { to { stroke-dashoffset: -16; } }
