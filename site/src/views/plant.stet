// A banana stem, drawn upright with its foot at the origin.
import ../rules/stem { Stem, flowering_age, harvest_age }

const trunk_height = 62

pub const hand_outline = "M0 2C-8 3-12-1-11-8C-8-6-8-3-6-3C-6-6-5-8-4-9C-2-7-2-4 0-3"
  + "C2-4 2-7 4-9C5-8 6-6 6-3C8-3 8-6 11-8C12-1 8 3 0 2Z"

// A stem gains height with age, and with food.
fn scale(stem: Stem, week: Int) -> F64 {
  0.26
    + 0.44 * F64(stem.age(week).clamp(0, flowering_age)) / F64(flowering_age)
    + 0.42 * F64(min(stem.size_kg(), 55)) / 55.0
}

pub view Plant(stem: Stem, week: Int) {
  live stage = stem.stage(week)
  live side = if stem.spot.x % 2 == 0 { 1.0 } else { -1.0 }
  live size = scale(stem, week)

  <g
    class="plant {@stage.name}"
    transform="scale({(@size * @side).to_fixed(2)} {@size.to_fixed(2)}) rotate({stem.spot.y % 7 - 3})"
  >
    <ellipse class="shadow" cx={@side * 8.0} cy="1" rx="34" ry="8"/>
    <path class="trunk" d="M-7 0Q-5-30-3-{trunk_height}H3Q5-30 7 0Q0 4-7 0Z"/>
    <path class="sheath" d="M-7 0Q-6-18-4.5-34Q-1-16 3 2Q-3 3-7 0Z"/>
    <g transform="translate(0 -{trunk_height})">
      if @stage == :shoot { <SwordLeaves/> } else { <Crown is_old={@stage == :fruiting}/> }
      if @stage == :fruiting {
        <Bunch weeks={stem.age(week) - flowering_age} kg={stem.hanging_kg() - stem.taken_kg}/>
      }
    </g>
  </g>
}

// A shoot's first leaves are narrow, and point straight up.
view SwordLeaves() {
  for angle in [-32, 30, -2] {
    <path
      class="leaf fresh"
      transform="rotate({angle})"
      d="M0 10C-15-14-11-42 0-60C11-42 15-14 0 10Z"
    />
  }
}

view Crown(is_old: Bool) {
  if is_old {
    <path class="leaf dry" d="M-2 2C-20 0-26 22-21 44L-16 34L-14 38C-12 24-10 10-2 2Z"/>
  }
  <Leaf angle={-58} is_flipped={true} tone="dark"/>
  <Leaf angle={-24} is_flipped={false} tone="dark"/>
  <Leaf angle={12} is_flipped={true} tone="dark"/>
  <Leaf angle={-66} is_flipped={false} tone="fresh"/>
  <Leaf angle={-20} is_flipped={true} tone="plain"/>
  <Leaf angle={6} is_flipped={false} tone="plain"/>
}

// The notches are where the wind has torn it.
view Leaf(angle: Int, is_flipped: Bool, tone: Literal) {
  <g transform="scale({if is_flipped { -1 } else { 1 }} 1) rotate({angle})">
    <path
      class="leaf {tone}"
      d="M0 0C10-22 42-28 62 2C56 3 52 3 48 2L44-7L43 1C38 0 34 0 31-1L29-10L26-1C18-2 8-3 0 0Z"
    />
    <path class="rib" d="M0 0C14-15 40-19 62 2"/>
  </g>
}

const ripening_weeks = harvest_age - flowering_age

// The purple bud comes first. Hands open above it and turn yellow, and past ripe they go brown and
// spotted.
view Bunch(weeks: Int, kg: Int) {
  live hands = min(1 + weeks / 3, 2 + kg / 12)
  live weeks_over = weeks - ripening_weeks
  live color = if @weeks_over > 0 {
    (34 - 3 * @weeks_over, 54 - 4 * @weeks_over)
  } else {
    (88 - 38 * weeks * weeks / (ripening_weeks * ripening_weeks), 56)
  }

  <path class="stalk" d="M0 0C8-8 19-4 19 8V{14 + 7 * @hands}"/>
  <path
    class="bud"
    transform="translate(19 {13 + 7 * @hands})"
    d="M0 0C7 3 5 10 0 15C-5 10-7 3 0 0Z"
  />
  for hand in reverse 0..@hands {
    <g transform="translate(19 {13 + 7 * hand}) scale({(1.15 - 0.08 * F64(hand)).to_fixed(2)})">
      <path class="hand" fill="hsl({@color.0} 82% {@color.1}%)" d={hand_outline}/>
      if @weeks_over > 0 { <path class="spots" d="M-8-2h0M-3-2h0M2-1h0M7-2h0"/> }
    </g>
  }
}

// What's left where a stem was harvested or cut up. It fades as it rots.
pub view Remains(stem: Stem, week: Int) {
  match stem.fate {
    :harvested(when) => <g class="stump" opacity={fading(week - when)}>
      <path d="M-7 0L-6-12L6-9L7 0Q0 4-7 0Z"/>
      <ellipse cy="-10.5" rx="6" ry="2.5" transform="rotate(12 0 -10)"/>
    </g>
    :mulched(when) => <path
      class="mulch"
      opacity={fading(week - when)}
      d="M-13 1L-2-3M-7 4L6 2M1-4L13-1M-9-4L-3 1M4 5L11 2"
    />
    :living => {}
  }
}

const rotting_weeks = 20

pub fn is_in_sight(stem: Stem, week: Int) -> Bool {
  match stem.fate {
    :living => true
    :harvested(when) | :mulched(when) => week - when < rotting_weeks
  }
}

fn fading(weeks: Int) -> F64 { 1.0 - F64(weeks) / F64(rotting_weeks) }
