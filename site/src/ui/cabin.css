svg { display: block; width: 100%; }
.wing { fill: #1b3a63; }
.hull { fill: #0c1d36; stroke: #6d93c4; stroke-width: 2; }
.glass { fill: none; stroke: #9cc7ff; stroke-width: 6; stroke-linecap: round; }
.seat { fill: #2f5486; }
.floor-lights { stroke: #ffd166; stroke-width: 3; stroke-linecap: round; stroke-dasharray: 0 10; }

.exit {
  fill: none;
  stroke: #4ade9b;
  stroke-width: 4;
  stroke-linecap: round;
  stroke-linejoin: round;
}

.member { fill: #0c1d36; stroke: #ffd166; stroke-width: 2.5; transition: fill 0.3s; }
.named .member { fill: #ffd166; }
text { text-anchor: middle; }
.station { fill: #b4c9e6; font-size: 14px; }
.trainee { fill: white; font-size: 17px; font-weight: 650; }

@media (width < 34rem) {
  .station { font-size: 20px; }
  .trainee { font-size: 21px; }
}
