import ./model
import ./samples { cellar_of, hire, merlot, syrah, tiny_cellar_with_offers }

const test_effort = 300_000

test "the tank may be for a wine that's being racked, and is rounded up" {
  expect find(cellar_of([(1000, :on_sediment(merlot, 900, 50))]), test_effort) == 900
  expect find(cellar_of([(1000, :on_sediment(merlot, 901, 50))]), test_effort) == 1000
  expect find(cellar_of([(1000, :on_sediment(merlot, 901, 50)), (900, :clean)]), test_effort) == 100
}

test "the tank may be room for the harvest, if it's large enough to count" {
  cellar = Cellar { ..cellar_of([(1000, :clean)]), room_needed: 5050 }
  expect find(cellar, test_effort) == 4100
  expect find(Cellar { ..cellar, smallest_harvest_tank: 7001 }, test_effort) == 7100
  expect find(
    Cellar { ..cellar, room_needed: max_liters, smallest_harvest_tank: 1001 },
    test_effort,
  ) == max_liters
}

test "the tank may be used with the offers" {
  var cellar = cellar_of([(1000, :on_sediment(merlot, 950, 50))])
  cellar.offers = [Tank { name: "H", capacity: 700, minimum: 700, hire: hire(2, 3) }]
  expect find(cellar, test_effort) == 300
}

test "no size helps if two wines need a tank each, or the pump is too slow" {
  halves = Cellar {
    ..cellar_of([(1000, :filled(merlot, 500)), (1000, :filled(syrah, 300))]),
    blends: [],
  }

  expect find(halves, test_effort) is none
  expect find(cellar_of([(9000, :on_sediment(merlot, 8900, 100))]), test_effort) is none
}

// Any tank of 100 L is as good as the largest, in a cellar this small.
test "in tiny cellars, a tank is advised exactly when trying everything has a plan with it" {
  set_time_limit(120s)
  var helped = 0, not_helped = 0
  for seed in 0..500 {
    cellar = tiny_cellar_with_offers(seed, most_tanks: 3, offers: seed % 2)
    hired = Cellar {
      ..cellar,
      tanks: cellar.tanks + cellar.offers,
      start: cellar.start + cellar.offers.map(_ => :clean),
    }

    if model.has_plan(hired) { continue }
    extra = Tank { name: "X", capacity: 100, minimum: 0 }
    helps = model.has_plan(Cellar {
      ..hired,
      tanks: hired.tanks + [extra],
      start: hired.start + [:clean],
    })

    expect (seed, find(cellar, test_effort)) == (seed, if helps { 100 } else { none })
    if helps { helped += 1 } else { not_helped += 1 }
  }

  expect helped > 20 and not_helped > 20
}
