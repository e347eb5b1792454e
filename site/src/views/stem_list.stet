// The selected clump's stems: a card for each that's undecided, and a line for each other one.
import ../considering
import ../game
import ../outlook
import ../planting
import ../rules/calendar
import ../rules/deciding
import ../rules/succession
import ../rules/tending
import ../rules/transplanting
import ./cut_picker { CutPicker }
import ./verdict { ShootVerdict }

pub view StemList(clump: Int) {
  live settled = game.garden.family.living_in(clump).filter(id => not outlook.undecided.has(id))
  live heirs = if game.is_over { List<Int>() } else { succession.heirs(game.garden, clump) }

  <div id="question" tabindex="-1">
    <p role="status" class="prompt" class.waiting={game.waiting.has(clump)}>
      {prompt(clump, @heirs)}
    </p>

    // The key keeps a second press from landing in the next clump.
    if @heirs.first() is some(heir) {
      <button class="small primary" key={heir} on.click={game.play(:choose(heir))}>
        "Mulch the rest"
      </button>
    }
  </div>
  <ul class="stems" tabindex="-1">
    for id in outlook.undecided { <ShootCard id={id} heirs={@heirs}/> }
    for id in @settled { <SettledStem id={id}/> }
  </ul>
}

fn prompt(clump: Int, heirs: [Int]) -> Text {
  garden = game.garden
  if game.is_over { return "These stems are still standing." }
  parents = deciding.candidates(garden, clump).filter_map(id => garden.stem(id).parent)
  if parents.first() is some(parent) {
    if parents.any(other => other != parent) {
      return "Which shoots of this thicket will you keep?"
    }

    tag = game.tags[parent].text()
    return match heirs.size {
      0 => "Which shoot will succeed {tag}?"
      1 => "{tags_of(heirs)} is the heir of {tag}."
      else => "{tags_of(heirs)} are the heirs of {tag}."
    }
  }

  young = garden.family.living_in(clump).filter(id => deciding.is_young(garden, id))
  week = young.map(id => garden.stem(id).flowering_week()).min()
    else return "No shoots are left, so this clump will end with its harvest."
  "The next stem here flowers on {calendar.date(week)}."
}

fn tags_of(stems: [Int]) -> Text { stems.map(id => game.tags[id].text()).join(" and ") }

view ShootCard(id: Int, heirs: [Int]) {
  live garden = game.garden
  live stem = @garden.stem(id)
  live tag = game.tags[id].text()
  live parent = @garden.stem(@stem.parent else panic("only a founder has no parent"))
  live way = @parent.spot.direction_to(@stem.spot)
  live ground = @garden.ground(@stem.spot, @stem.clump)

  <li
    id={if id == outlook.undecided.first() { "first-card" } else { none }}
    class="shoot-card"
    on.pointermove={considering.point_at_card(id)}
    on.pointerleave={considering.point_at_card(none)}
    on.focusin={considering.point_at_card(id)}
    on.focusout={considering.point_at_card(none)}
  >
    <b class="tag undecided">{@tag}</b>
    <div class="facts">
      <p class="harvest"><strong>{calendar.date(@stem.due)}</strong> <Weight id={id}/></p>
      <p class="ground">
        "{@stem.age(@garden.week)} wk old · {@way.label} · soil {@ground.richness}%"
        if @ground.crowding > 0 { " · crowding {@ground.crowding}%" }
      </p>
      if heirs.any(heir => @garden.stem(heir).parent == @stem.parent) {
        <p class="rival">
          "Choosing it keeps a {if heirs.size == 1 { "second" } else { "third" }} heir, "
          "beside {tags_of(heirs)}."
        </p>
      }
    </div>
    <div class="buttons">
      <button
        on.click={game.play(:choose(id))}
        class="small"
        class.primary={heirs.is_empty()}
        aria-label="Choose {@tag}"
      >
        "Choose"
      </button>
      <button
        on.click={game.play(:keep(id))}
        class="small ghost"
        aria-label="Keep {@tag}"
        data-tip="Keep it, and decide on its sisters separately"
      >
        "Keep"
      </button>
      <Tools id={id}/>
      if outlook.prospect_of(:choose(id)) is some(prospect) { <ShootVerdict prospect={prospect}/> }
    </div>
  </li>
}

view Weight(id: Int) {
  kg = outlook.forecast.kg_of(id) else (outlook.prospect_of(:choose(id)) else return).kg
  taken = game.garden.stem(id).taken_kg

  if taken > 0 { " · " <span class="weight">"{taken} kg taken"</span> }
  " · " <span class="weight">"about {kg} kg{if taken > 0 { " left" } else { "" }}"</span>
}

view SettledStem(id: Int) {
  live stem = game.garden.stem(id)
  live stage = @stem.stage(game.garden.week)

  <li class="settled">
    <b class="tag {@stage.name}">{game.tags[id].text()}</b>
    <p>
      {@stage.label}
      if not game.is_over {
        ", due {calendar.date(@stem.cut_week())}{calendar.unless_ripe(@stem.weeks_late)}"
        <Weight id={id}/>
      }
    </p>
    <div class="buttons"><Tools id={id}/></div>
    <CutPicker id={id}/>
  </li>
}

view Tools(id: Int) {
  live tag = game.tags[id].text()

  if not game.is_over and transplanting.can_transplant(game.garden, id) {
    <button
      class="small ghost"
      aria-label="Move {@tag}"
      data-tip="Start a new clump with it"
      on.click={planting.begin(id)}
    >
      "Move"
    </button>
  }
  if tending.is_allowed(game.garden, :mulch(id)) {
    <button
      on.click={game.play(:mulch(id))}
      class="small ghost"
      aria-label="Mulch {@tag}"
      data-tip="Cut it up to feed the soil"
    >
      "Mulch"
    </button>
  }
}
