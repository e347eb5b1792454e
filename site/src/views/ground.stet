// Things that lie flat on the plot, drawn in centimeters. Every picture of the garden shares them.
import ../rules/clump { Step }
import ../rules/plot
import ../rules/soil { Soil }

// The page draws this once, for all of its soil maps.
pub view SoilDefinitions() {
  <svg class="sr-only" aria-hidden="true">
    <filter id="soil-blur"><feGaussianBlur stdDeviation="45"/></filter>
    <clipPath id="plot-edge"><rect width={plot.width} height={plot.depth} rx="60"/></clipPath>
  </svg>
}

// Tired soil is pale and dusty, and rich soil is dark. The squares are blurred into one another.
pub view SoilMap(soil: Soil) {
  <g clip-path="url(#plot-edge)">
    <rect width={plot.width} height={plot.depth} fill="hsl(17 44% 30%)"/>
    <g class="soil" filter="url(#soil-blur)">
      for at, cell in soil.cells key at {
        <Square at={at} percent={cell.fertility / 100}/>
      }
    </g>
  </g>
}

view Square(at: Int, percent: Int) {
  <rect
    x={at % soil.columns * 100}
    y={at / soil.columns * 100}
    width="101"
    height="101"
    fill="hsl({42 - percent * 28 / 100} 46% {84 - percent * 66 / 100}%)"
  />
}

// Hues that are a golden angle apart stay distinct, however many clumps there are.
pub fn hue(clump: Int) -> Int { (45 + clump * 137) % 360 }

pub fn points(trail: [Step]) -> Text { trail.map(step => "{step.spot.x},{step.spot.y}").join(" ") }
