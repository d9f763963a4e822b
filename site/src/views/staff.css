.staff {
  display: block;
  width: 100%;
  overflow: visible;
  fill: none;
  stroke: currentColor;
  stroke-linecap: round;
  stroke-linejoin: round;
}

.lines { stroke-width: 0.6; opacity: 0.5; }
.clef { stroke-width: 1.7; opacity: 0.6; }
.rest, .flag { stroke-width: 1.8; }
.note { stroke: currentColor; stroke-width: 1.1; }
.note ellipse, .note circle { fill: currentColor; }
.note .hollow { fill: none; stroke-width: 1.6; }
.beam { stroke-width: 3.6; stroke-linecap: butt; }
