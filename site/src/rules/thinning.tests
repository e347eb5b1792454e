import ./deciding { waiting_clumps }
import ./helpers { after, at_flowering }
import ./tending { Move, play }

test "choosing a shoot mulches its undecided sisters, and spares one that was kept" {
  expect after([:choose(2)]).family.living_in(0) == [0, 2]
  expect after([:keep(1), :choose(2)]).family.living_in(0) == [0, 1, 2]
  expect waiting_clumps(after([:keep(1)])) == [0]
  expect waiting_clumps(after([:keep(1), :choose(1)])).is_empty()
}

test "a late choice also clears the shoots of the sisters that it passes over" {
  var garden = after([], weeks: 15)
  expect garden.stem(1).shoot_count > 0
  expect play(edit garden, :choose(3))
  expect waiting_clumps(garden).is_empty()
  expect garden.family.living_in(0).all(id => garden.stem(id).parent != 1)
}

test "the clump walks to the shoot that was chosen" {
  id = each(1..=3)
  garden = after([:choose(id)], weeks: 21)
  expect garden.clumps[0].steps.map(step => step.spot) == [at_flowering().stem(id).spot]
}

test "each shoot that's kept takes weight from the mother" {
  eaten = [
    [:mulch(1), :mulch(2), :mulch(3)],
    [:choose(3)],
    [:keep(2), :choose(3)],
    List<Move>(),
  ].map(moves => after(moves, weeks: 21).stem(0).eaten)
  expect eaten[0] > eaten[1] > eaten[2] > eaten[3]
}

test "mulch feeds the soil" {
  richness =
    [after([]), after([:mulch(1)])].map(it => it.soil.cells.sum(cell => Int(cell.fertility)))
  expect richness[0] < richness[1]
}

test "mulch is what the shoot ate, and lies where it stood" {
  garden = at_flowering()
  var soil = copy garden.soil
  soil.add_mulch(garden.stem(1).spot, garden.stem(1).eaten)
  expect soil != garden.soil and after([:mulch(1)]).soil == soil
  soil.add_mulch(garden.stem(2).spot, garden.stem(2).eaten)
  expect after([:choose(3)]).soil == soil
}
