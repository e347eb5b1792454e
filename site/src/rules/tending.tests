import ./helpers { after, at_flowering, far_off }

test "a move that makes no sense changes nothing" {
  before = after([:mulch(3), :transplant(2, far_off)])
  moves: List<Move> = [
    :mulch(0), :mulch(3), :keep(3), :choose(3), :keep(2), :keep(-1), :choose(99),
    :transplant(2, Spot { x: 1800, y: 400 }), :transplant(1, Spot { x: 599, y: 400 }),
    :ask_keza(2, true),
  ]
  for move in moves {
    var garden = copy before
    expect not play(edit garden, move) and garden == before
  }

  expect is_allowed(before, :transplant(1, Spot { x: 600, y: 400 }))
}

test "nothing can be done once the five years are up" {
  var garden = after([], weeks: 260 - at_flowering().week)
  expect not play(edit garden, :wait) and garden.week == 260
}
