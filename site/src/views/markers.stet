// The clumps' names on the hillside, which keep off each other.
import ../game
import ../rules/clump
import ../selection
import ./camera
import ./labels { Label, Point, Room, Stroke }

// Names stay between the sky and the road.
const area = Room { center: Point { x: 600, y: 396 }, half_width: 600, half_height: 276 }
const reach = 60

const phone = "(width < 36rem)"

// How large a name is drawn, and how far its middle is below its clump.
table Scale | percent: Int | drop: Int {
  usual     | 100          | 26
  large     | 190          | 38
}

fn half_width(id: Int) -> Int { 12 + 4 * clump.name(id).size }

fn foot(id: Int) -> Point {
  center = game.garden.clumps[id].center()
  Point {
    x: camera.x(center).to_int() else panic("it's on the plot"),
    y: camera.y(center).to_int() else panic("it's on the plot"),
  }
}

// The room includes a name's outline.
fn label(id: Int, scale: Scale) -> Label {
  anchor = foot(id)
  home = Room {
    center: Point { x: anchor.x, y: anchor.y + scale.drop },
    half_width: (half_width(id) + 2) * scale.percent / 100,
    half_height: 14 * scale.percent / 100,
  }

  Label { anchor, home }
}

// No name covers the foot of a clump.
fn place_names(ids: [Int], scale: Scale) -> Map<Int, Room> {
  feet = game.garden.living_clumps().map(id => Stroke { from: foot(id), to: foot(id), margin: 4 })
  rooms = labels.place(ids.map(id => label(id, scale)), area, feet, reach)
  var placed = Map<Int, Room>()
  for at, room in rooms {
    if room is some(found) { placed[ids[at]] = found }
  }

  placed
}

// A whole plant can be clicked. Those areas lie under all the names, so that none covers a
// neighbor's.
pub view Markers() {
  var hovered: Int? = none
  var is_phone = Window.matches_media(phone)
  live living = game.garden.living_clumps()

  // There's room on a phone for only the names that matter now, drawn larger.
  live scale = if @is_phone { Scale.large } else { Scale.usual }
  live shown = @living.filter(id => not @is_phone or game.waiting.has(id) or id == selection.clump)
  live rooms = place_names(@shown, @scale)

  task follow_the_window {
    loop {
      await Window.wait_for(["resize"])
      @is_phone = Window.matches_media(phone)
    }
  }

  for id in @living {
    // allow(a11y): The clump's name is its button for the keyboard.
    <ellipse
      class="plant-area"
      transform={camera.standing_at(game.garden.clumps[id].center())}
      cy="-25"
      rx="58"
      ry="65"
      on.click={selection.visit(id)}
      on.pointerenter={@hovered = id}
      on.pointerleave={@hovered = none}
    />
  }
  for id in @shown {
    if @rooms.get(id) is some(room) and room != label(id, @scale).home {
      <Leader from={foot(id)} room={room} scale={@scale}/>
    }
  }
  for id in @living {
    <Marker id={id} room={@rooms.get(id)} scale={@scale} is_hovered={id == @hovered}/>
  }
}

// It leads from a clump's foot to a name that had to stand aside, and reaches its rounded corners.
view Leader(from: Point, room: Room, scale: Scale) {
  live to = room.grown_by(-room.half_height / 2).nearest_to(from)

  <g class="leader" stroke-width={F64(scale.percent) / 40.0}>
    <line x1={from.x} y1={from.y} x2={@to.x} y2={@to.y}/>
    <circle cx={from.x} cy={from.y} r={F64(scale.percent) / 40.0}/>
  </g>
}

// A clump's name, which is yellow while it waits for a choice. With no room, it shows only while it
// has the keyboard's focus.
view Marker(id: Int, room: Room?, scale: Scale, is_hovered: Bool) {
  live name = clump.name(id)
  live is_waiting = game.waiting.has(id)
  live center = (room else label(id, scale).home).center

  <g
    class="marker"
    class.helped={game.garden.clumps[id].is_helped}
    class.waiting={@is_waiting}
    class.hovered={is_hovered}
    class.left-out={room is none}
    transform={camera.standing_at(game.garden.clumps[id].center())}
    role="button"
    tabindex="0"
    aria-label={if @is_waiting { "{@name}, waiting for a choice" } else { @name }}
    aria-pressed={id == selection.clump}
    on.click={selection.visit(id)}
    on.keydown.enter={selection.visit(id)}
    on.keydown.space.prevent={selection.visit(id)}
  >
    <g transform="translate({@center.x - foot(id).x} {@center.y - foot(id).y}) scale({F64(scale.percent) / 100.0})">
      <rect x={-half_width(id)} y="-11.5" width={2 * half_width(id)} height="23" rx="11.5"/>
      <text y="5.5">{@name}</text>
    </g>
  </g>
}
