import ./cellar { Liters }
import ./samples { cellar_of, merlot, pump, syrah }

fn moves_in(cellar: Cellar, choices: Choices) -> List<List<Step>> {
  var effort = 1_000_000, moves = List<List<Step>>()
  for_each(cellar, cellar.start, choices, edit effort, move => moves.push(move))
  moves
}

test "a wine may go to tanks that fit it, wait in one that's too large, or move in part" {
  cellar = cellar_of([(1000, :filled(merlot, 1000)), (500, :clean), (500, :clean), (3000, :clean)])
  whole: List<List<Step>> = [[pump(0, 1, 500), pump(0, 2, 500)], [pump(0, 3, 1000)]]
  parts: List<List<Step>> = [
    [pump(0, 3, 100)],
    [pump(0, 1, 100)],
    [pump(0, 1, 450)],
    [pump(0, 1, 500)],
  ]
  expect Set.of(moves_in(cellar, Choices { breadth: :wide })) == Set.of(whole + parts)
}

test "a focus only holds back the wines that could stay where they are" {
  cellar = cellar_of([(1000, :filled(merlot, 1000)), (1000, :filled(syrah, 500)), (1000, :clean)])
  expect moves_in(cellar, Choices { breadth: :narrow, focus: [] }) == [[pump(1, 2, 500)]]
}

test "every move can be carried out" (sketch: samples.Sketch, breadth: Breadth) {
  cellar = sketch.cellar()
  for move in moves_in(cellar, Choices { breadth, may_blend: true }) {
    var tanks = copy cellar.start
    for step in move { expect steps.apply(cellar, edit tanks, step) succeeds }
  }
}
