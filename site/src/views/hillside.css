.hillside { display: block; width: 100% }
.trail {
  fill: none;
  stroke: #fff6dc;
  stroke-width: 9;
  stroke-dasharray: 0 22;
  stroke-linecap: round;
  opacity: 0.8;
}
