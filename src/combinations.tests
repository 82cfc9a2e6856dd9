type Small = Int where 1 <= it <= 6
type Shapes = List<(Small, Small)> where it.size <= 7

fn tanks_of(shapes: [(Int, Int)]) -> List<Tank> {
  shapes.map(((capacity, minimum)) => Tank { name: "", capacity, minimum })
}

fn stock_of(tanks: [Tank]) -> Stock { Stock(tanks, List.filled_by(tanks.size, id => id)) }

fn all_fits(tanks: [Tank], liters: Int) -> List<List<TankId>> {
  stock = stock_of(tanks)
  var fits = stock.fits(liters, liters), effort = 100_000, found = List<List<TankId>>()
  while fits.next(edit effort) is some(ids) { found.push(ids) }
  found
}

test "the largest tanks come first, and twins aren't tried twice" {
  tanks = tanks_of([(500, 450), (1000, 900), (500, 450), (500, 450), (2000, 1800)])
  expect all_fits(tanks, 1450) == [[1, 0], [0, 2, 3]]
  expect all_fits(tanks, 1200) == []
}

test "the search can skip ahead, and stops when its effort runs out" {
  stock = stock_of(tanks_of([(6, 0), (5, 0), (4, 0), (3, 0)]))
  var fits = stock.fits(8, 8), effort = 100
  expect fits.next(edit effort) == [0, 1]
  fits.skip_largest()
  expect fits.next(edit effort) == [1, 2]
  effort = 0
  expect fits.next(edit effort) is none
}

test "it finds what trying every subset finds" (shapes: Shapes, part: Small, rest: Small) {
  tanks = tanks_of(shapes.map(((a, b)) => (Int(max(a, b)), Int(min(a, b)))))
  liters = part * rest / 2 + 1
  var expected = Set<List<(Int, Int)>>()
  for mask in 0..(1 << tanks.size) {
    var subset = List<(Int, Int)>()
    for id, tank in tanks {
      if ((mask >> id) & 1) == 1 { subset.push((tank.capacity, tank.minimum)) }
    }

    capacity = subset.sum(shape => shape.0)
    is_fit = subset.sum(shape => shape.1) <= liters <= capacity
    if is_fit and subset.all(shape => capacity - shape.0 < liters) { expected.add(subset.sorted()) }
  }

  found = all_fits(tanks, liters).map(ids => {
    ids.map(id => (Int(tanks[id].capacity), Int(tanks[id].minimum))).sorted()
  })

  expect found.size == expected.size and Set.of(found) == expected
}
