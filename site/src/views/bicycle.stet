// The bicycle on the road below the plot, carrying the latest week's load.
import ../rules/market { full_load_kg }
import ./plant

const kg_per_hand = 5

// It crosses the picture once in every thirteen weeks.
const weeks_to_cross = 13

pub view Bicycle(week: Int, carried: Int) {
  <g
    class="bicycle"
    class.past-halfway={week % weeks_to_cross > weeks_to_cross / 2}
    key={week / weeks_to_cross}
    transform="translate({90 + week % weeks_to_cross * 76} 686)"
  >
    <g class="frame">
      <circle cx="-21" cy="-13" r="13"/>
      <circle cx="23" cy="-13" r="13"/>
      <path d="M-21-13L-9-34H16L-2-13ZM-2-13L-11-40M-16-40H-7M23-13L14-43L7-45M-38-30H-11"/>
    </g>
    for hand in 0..carried.ceil_div(kg_per_hand) {
      <path
        class="hand"
        transform="translate({-31 + hand % 2 * 5} {-17 - hand * 9}) scale(1.35)"
        d={plant.hand_outline}
      />
    }
    <g class="rider">
      <path class="legs" d="M-9-41L4-30L-1-15"/>
      <path class="shirt" d="M-9-43L-2-61"/>
      <path class="arm" d="M-2-59L9-45"/>
      <circle cx="1" cy="-72" r="6.5"/>
      <path class="cap" d="M-5-76Q1-83 6-76H12"/>
    </g>
    <text x="44" y="-5" class.full={carried == full_load_kg}>
      if carried == full_load_kg { "Full load" } else { "{carried} of {full_load_kg} kg" }
    </text>
  </g>
}
