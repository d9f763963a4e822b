svg { display: block; width: 42%; margin: 0 auto -2px; }

.leather { fill: #642034; }
.white, .glint { fill: #fffaf0; }
.iris { fill: #c98a1e; }
.lid { fill: #83304a; stroke: #2d0c17; }
.rim { fill: none; stroke: #d9aa53; stroke-width: 2; }
.brow { fill: none; stroke: #d9aa53; stroke-width: 3.5; stroke-linecap: round; }

.pupil { translate: calc(var(--glance) * 6px) 2px; transition: translate 0.2s; }
.darting .pupil { animation: dart calc(9s - 7.5s * var(--worry)) infinite; }

.sweat { fill: #a9dcf5; animation: drip 1.6s ease-in infinite; }
.second { animation-delay: -0.7s; }

@keyframes dart {
  0%, 40%, 100% { translate: 0 0; }
  44%, 62% { translate: -7px -2px; }
  66%, 94% { translate: 7px -2px; }
}

@keyframes drip { to { translate: 0 22px; opacity: 0; } }
