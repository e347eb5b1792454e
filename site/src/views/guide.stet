// The How to play dialog.
import widgets/dialog
import widgets/shortcuts
import ../commands
import ../rules/family { most_top_up_kg }
import ../rules/market { full_load_kg }
import ../rules/stem { moving_setback }

pub view Guide(on.close) {
  <dialog.Dialog class="guide" aria-label="How to play" on.close={on.close()}>
    <h2 tabindex="-1" autofocus>"How to play"</h2>
    <p>
      "You have five years on a Rwandan hillside. Every week the bicycle goes to market, and it "
      "holds {full_load_kg} kg. Fill it as often as you can."
    </p>
    <dl>
      <dt>"A stem fruits once"</dt>
      <dd>
        "It sends up three shoots, flowers, and is cut down for its bunch a year after it "
        "sprouted. Time stops at each flowering, for you to choose its successor. Choose keeps "
        "one shoot and mulches its undecided sisters."
      </dd>
      <dt>"Age sets the date"</dt>
      <dd>
        "An older shoot fruits sooner, and a younger one tends to be heavier. Aim for the gaps in "
        "the year ahead, since ripe fruit keeps for only three market days."
      </dd>
      <dt>"Cut it green, or let it hang"</dt>
      <dd>
        "Once a stem has flowered, you can cut it up to six weeks before it's ripe, or four after. "
        "Pick the week on its line, or pick a gap in the year ahead. Each week early or late costs "
        "3% of the weight. An early cut leaves more food for the heir, and green fruit keeps one "
        "more market day for every two weeks early."
      </dd>
      <dt>"Top up a short load"</dt>
      <dd>
        "If this week's load is short by {most_top_up_kg} kg or less, pick it in the year ahead, and "
        "Top up slices just the missing kilos off a bunch that goes on ripening."
      </dd>
      <dt>"Direction moves the clump"</dt>
      <dd>
        "When the mother goes, the clump steps to her successor. Dark soil is rich and pale soil "
        "is tired. Clumps whose roots meet have to share, and the dry seasons are lean."
      </dd>
      <dt>"Every shoot eats"</dt>
      <dd>
        "A clump finds the same food however many stems it has, so two heirs bear two thin "
        "bunches. Mulch what you don't need, or move it to open ground, where it starts a new "
        "clump and fruits {moving_setback} weeks late."
      </dd>
    </dl>
    <details>
      <summary>"Keyboard shortcuts"</summary>
      <shortcuts.Sheet commands={commands.all}/>
      <p>
        "In a calendar or the food bar, the left and right arrows go from one bar to the next. In "
        "the year ahead, Enter picks that week."
      </p>
    </details>
    <button class="primary" on.click={on.close()}>"Back to the garden"</button>
  </dialog.Dialog>
}
