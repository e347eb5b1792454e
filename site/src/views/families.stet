// What each clump has yielded, and the family tree of the one that's selected.
import fields
import extra/data_table
import extra/tree_view
import extra/viewers/trees
import ../game
import ../rules/calendar
import ../rules/clump
import ../selection
import ./top_ups { TopUpList }

data Record { id: Int, name: Text, bunches: Int, average_kg: Int, meters: F64 }
Record is fields.Fields

// Only the bunches of the player's own years are counted.
fn record_of(id: Int) -> Record {
  garden = game.garden
  bunches = garden.family.bunches.filter(it => it.week >= 0 and garden.stem(it.stem).clump == id)
  Record {
    id,
    name: clump.name(id),
    bunches: bunches.size,
    average_kg: bunches.sum(it => Int(it.kg)) / max(bunches.size, 1),
    meters: garden.clumps[id].meters_walked(garden.week),
  }
}

pub view Families() {
  <section class="sheet families">
    <Yields/>
    <FamilyTree id={selection.clump} key={selection.clump}/>
  </section>
}

view Yields() {
  live records = game.garden.clump_ids().map(record_of)
  live columns = [
    data_table.column("name", "Clump", width: 90),
    data_table.column("bunches", "Bunches", width: 104, numeric: true),
    data_table.column("average_kg", "Avg", width: 72, numeric: true),
    data_table.column("meters", "Walked", width: 84, numeric: true),
  ]
  live table = data_table.table(@records, record => record.name, @columns, is_paged: false)

  <data_table.Table table={@table} label="Yields by clump" cards={false} class="yields">
    view cell(record, field) {
      match field {
        "name" => <button
          class="link row-link"
          aria-current={record.id == selection.clump}
          on.click={selection.pick(record.id)}
        >
          {record.name}
        </button>
        "average_kg" => if record.bunches > 0 { "{record.average_kg} kg" } else { "–" }
        "meters" => "{record.meters.to_fixed(1)} m"
        else => "{record.bunches}"
      }
    }
  </data_table.Table>
}

view FamilyTree(id: Int) {
  var picked: Int? = none

  // A shoot that was moved away is listed in both clumps.
  live members = game.garden.stem_ids().filter(stem => {
    game.garden.stem(stem).clump == id
      or (game.garden.stem(stem).parent is some(parent) and game.garden.stem(parent).clump == id)
  })

  live traced = if @picked is some(stem) and @members.has(stem) {
    stem
  } else {
    game.garden.mother_of(id) else @members[0]
  }

  live outline = trees.from_records(
    @members,
    stem => trees.Item {
      id: "{stem}",
      label: game.tags[stem].text(),
      detail: story(stem, id),
      starts_open: true,
    },
    stem => game.garden.stem(stem).parent.map(parent => "{parent}"),
  )
  live tree = tree_view.tree(
    @outline,
    selected: "{@traced}",
    selects_branches: true,
    on.select: @picked = value.to_int(),
  )

  <div class="family">
    <h2>"{clump.name(id)}'s family"</h2>
    <tree_view.Rows tree={@tree} label="Family tree" class="tree">
      view row(it) {
        <tree_view.TreeRow tree={@tree} row={it}>
          <span class="member">"{it.label} " <small>{it.detail}</small></span>
        </tree_view.TreeRow>
      }
    </tree_view.Rows>
    <TopUpList
      top_ups={game.garden.family.top_ups.filter(it => game.garden.stem(it.stem).clump == id)}
    />
    <p class="lineage">{lineage(@traced)}</p>
  </div>
}

fn story(id: Int, shown_in: Int) -> Text {
  stem = game.garden.stem(id)
  if stem.clump != shown_in { return "moved to start {clump.name(stem.clump)}" }
  if game.garden.family.bunches.first_where(it => it.stem == id) is some(bunch) {
    if bunch.week < 0 { return "{bunch.kg} kg, before you came" }
    return "{bunch.kg} kg on {calendar.date(bunch.week)}{calendar.unless_ripe(bunch.weeks_late)}"
  }

  if stem.is_living() { stem.stage(game.garden.week).name } else { "mulched" }
}

// Such as "Inyange 3A ← Imvura 2B ← 1A". A clump is named wherever the line enters it.
fn lineage(id: Int) -> Text {
  var names = List<Text>(), last_clump: Int? = none
  for stem in game.garden.family.lineage(id) {
    (home, tag) = (game.garden.stem(stem).clump, game.tags[stem].text())
    names.push(if home == last_clump { tag } else { "{clump.name(home)} {tag}" })
    last_clump = home
  }

  names.join(" ← ")
}
