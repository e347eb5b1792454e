// How the clump's food is divided this week.
import ../game
import ../outlook
import ../rules/food { milligrams_per_kg }
import ../rules/soil { RootMap }
import ./bar_keys

// A narrower share has no room for its words, which are then only in its tooltip.
const least_labeled_percent = 14

pub view FoodBar(clump: Int) {
  live garden = game.garden
  live ration = @garden.ration(clump, RootMap(@garden.centers()))
  live stems = @garden.family.living_in(clump)
  live total = @garden.family.total_appetite(clump, @garden.week)

  <section class="food">
    <h3>"This week's {(F64(@ration) / F64(milligrams_per_kg)).to_fixed(1)} kg of food goes to"</h3>
    <ul>
      for at, id in @stems key id {
        stem = @garden.stem(id)
        appetite = stem.appetite(@garden.week)
        percent = (100 * appetite + @total / 2) / @total
        tag = game.tags[id].text()
        <li
          class={stem.stage(@garden.week).name}
          class.undecided={outlook.undecided.has(id)}
          style.flex-grow={appetite}
          data-tip="{tag} weighs {stem.size_kg()} kg and takes {percent}%"
          tabindex={bar_keys.tab_index(at)}
          on.keydown={bar_keys.press(event, ".food li", at, @stems.size)}
        >
          <span class.sr-only={percent < least_labeled_percent}>"{tag} "</span>
          "{percent}%"
        </li>
      }
    </ul>
  </section>
}
