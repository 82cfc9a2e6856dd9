import random
import ./cellar { Blend, Hire, Liters, Tank, TankId, WineId }
import ./decision { decide }
import ./model
import ./planted { tight_cellar }
import ./report
import ./samples { hire, offered, tiny_cellar_with_offers }

const test_effort = 3_000_000

fn taken_of(offers: [(Liters, Size)]) -> List<Size>? {
  if decide(offered(offers), test_effort) is :planned(choice) { choice.taken } else { none }
}

test "the cheapest set is taken, even if it's more tanks and more work" {
  expect taken_of([(1000, 10), (500, 5), (450, 4)]) == [1, 2]
  expect taken_of([(1000, 10), (500, 5), (449, 4)]) == [0]
  expect taken_of([(500, 5), (450, 4)]) == [0, 1]
  expect taken_of([(500, 5), (449, 4)]) is none
}

test "ties go to fewer tanks, and then to the earliest line" {
  expect taken_of([(500, 5), (500, 5), (1000, 10)]) == [2]
  expect taken_of([(100, 0), (1000, 0), (1000, 0)]) == [1]
  expect taken_of([(300, 3), (500, 5), (500, 5), (700, 7)]) == [0, 3]
  expect taken_of([(500, 5), (300, 3), (700, 7), (500, 5)]) == [0, 3]
}

// Whether the first set is cheaper, or else smaller, or else earlier in the file. It's written
// apart from preference.stet, which it checks. The bits of a number say which offers are in its
// set.
fn is_better(cellar: Cellar, first: Int, second: Int) -> Bool {
  var extra_price = 0, extra_tanks = 0, has_earliest: Bool? = none
  for at, offer in cellar.offers {
    extra = ((first >> at) & 1) - ((second >> at) & 1)
    extra_price += extra * (offer.hire?.price else panic("an offer has a price"))
    extra_tanks += extra
    if extra != 0 and has_earliest is none { has_earliest = extra > 0 }
  }

  if extra_price != 0 {
    extra_price < 0
  } else if extra_tanks != 0 {
    extra_tanks < 0
  } else {
    has_earliest == true
  }
}

fn has_plan_with(cellar: Cellar, set: Int) -> Bool {
  var tanks = copy cellar.tanks, start = copy cellar.start
  for at, offer in cellar.offers {
    if (set >> at) & 1 == 0 { continue }
    tanks.push(offer)
    start.push(:clean)
  }

  model.has_plan(Cellar { ..cellar, tanks, start })
}

test "in tiny cellars, it takes the set that trying everything prefers" {
  set_time_limit(120s)
  var sizes = List<Int>()
  for seed in 0..400 {
    cellar = tiny_cellar_with_offers(seed, most_tanks: 2, offers: 3)
    var best: Int? = none
    for set in 0..8 {
      if (best is not some(other) or is_better(cellar, set, other)) and has_plan_with(cellar, set) {
        best = set
      }
    }

    if decide(cellar, test_effort) is :planned(Choice { taken, .. }) {
      expect (seed, best) == (seed, some(taken.sum(at => 1 << at)))
      sizes.push(taken.size)
    } else {
      expect (seed, best) == (seed, none)
    }
  }

  expect [0, 1, 2].all(size => sizes.count(each => each == size) >= 5)
}

test "six offers are all compared" {
  expect taken_of([(1000, 7), (150, 1), (200, 1), (250, 1), (170, 1), (180, 1)]) == [1, 2, 3, 4, 5]
  expect taken_of([(1000, 7), (500, 4), (500, 4), (100, 0), (100, 0), (100, 0)]) == [0]
}

test "with more than six offers, there's no plan with one of the tanks left out" {
  set_time_limit(120s)
  var sizes = List<Int>()
  for seed in 0..200 {
    cellar = tiny_cellar_with_offers(seed, most_tanks: 2, offers: 7 + seed % 3)
    :planned(Choice { taken, .. }) = decide(cellar, test_effort) else continue
    sizes.push(taken.size)
    set = taken.sum(at => 1 << at)
    for at in taken {
      expect (seed, has_plan_with(cellar, set - (1 << at))) == (seed, false)
    }
  }

  expect [0, 1, 2].all(size => sizes.count(each => each == size) >= 5)
}

// The effort at which the search of a tight cellar is uneven, as it is in a large one.
const low_effort = 30_000

// Each has a plan that hires nothing, but the search misses it.
fn missed_cellars() -> List<Cellar> {
  cellars = List.filled_by(1500, seed => tight_cellar(seed, 6 + seed % 5))
  cellars.filter(own => planner.decide(own, low_effort) is not :planned(_))
}

// Many of the offers are of little use, and only change the course of the search.
fn with_offers(cellar: Cellar, seed: Int, count: Size) -> Cellar {
  var rng = random.stream(seed, 1)
  days = cellar.workdays.size
  offers = List.filled_by(count, number => {
    from = if rng.chance(0.5) { days } else { rng.between(1, days) }
    until: Int? = if rng.chance(0.8) { rng.between(from, days) } else { none }
    (capacity, terms) = (100 << rng.below(9), hire(from, until, rng.below(10)))
    Tank { name: "H{number}", capacity, minimum: capacity * rng.below(2), hire: terms }
  })

  Cellar { ..cellar, offers }
}

// Even a free tank counts for more than hiring nothing.
fn bill(cellar: Cellar, effort: Int) -> (Int, Bool)? {
  :planned(choice) = decide(cellar, effort) else return none
  hires = choice.cellar.tanks.filter_map(tank => tank.hire)
  (hires.sum(terms => Int(terms.price)), not hires.is_empty())
}

test "the bill is never more than with just the first six offers, or any one alone" {
  set_time_limit(120s)
  missed = missed_cellars()
  (is_tiny, draws) = each((true, 400), (false, 100))
  var compared = 0
  for seed in 0..draws {
    count = 2 + seed % 8
    cellar = if is_tiny {
      tiny_cellar_with_offers(seed, most_tanks: 2, offers: count)
    } else {
      with_offers(missed[seed % missed.size], seed, count)
    }

    if planner.decide(cellar, low_effort) is :planned(_) { continue }
    paid = bill(cellar, low_effort)
    singles = cellar.offers.map(offer => List.filled(1, offer))
    for offers in singles + [copy cellar.offers.first_items(6)] {
      other = bill(Cellar { ..cellar, offers }, low_effort) else continue
      expect (seed, paid is some(sum) and sum <= other) == (seed, true)
      compared += 1
    }
  }

  expect compared > 50
}

// Whether the crew could keep every rule if it skipped the orders that name these hired tanks, and
// they weren't room for the harvest.
fn can_do_without(cellar: Cellar, plan: Plan, hired: [TankId]) -> Bool {
  var without = copy cellar
  for id in hired { without.tanks[id].hire = hire(1, 1) }
  days = plan.days.map(day => day.steps.filter(step => step.tanks().all(id => not hired.has(id))))
  _ = audit.check(without, days) catch _ { return false }
  true
}

test "no tank is paid for that the plan, or the one found with every offer, can do without" {
  set_time_limit(120s)
  var free = 0, paid = 0
  missed = missed_cellars()
  for seed in 0..1500 {
    cellar = with_offers(missed[seed % missed.size], seed, 1 + seed % 3)
    whole = cellar.hiring(cellar.offer_ids())
    :planned(plan) = planner.decide(whole, low_effort) else continue
    :planned(choice) = decide(cellar, low_effort) else panic("a plan was found with every offer")
    if can_do_without(whole, plan, whole.tank_ids()[cellar.tanks.size..]) {
      expect (seed, choice.taken.size) == (seed, 0)
      free += 1
    }

    for id in choice.cellar.tank_ids()[cellar.tanks.size..] {
      expect (seed, can_do_without(choice.cellar, choice.plan, [id])) == (seed, false)
      paid += 1
    }
  }

  expect free > 10 and paid > 10
}

test "nothing is blended if the file without its blends gets a plan that hires nothing" {
  set_time_limit(120s)
  var compared = 0
  missed = missed_cellars().filter(own => own.blends.is_empty())
  for seed in 0..200 {
    var cellar = with_offers(missed[seed % missed.size], seed, 1 + seed % 3)
    if bill(cellar, low_effort) != (0, false) { continue }

    wines = List<WineId>.filled_by(cellar.wines.size, wine => wine)
    cellar.wines.push("Mix")
    cellar.blends = [Blend { wine: wines.size, parts: wines }]
    :planned(choice) = decide(cellar, low_effort) else continue
    if not choice.taken.is_empty() { continue }
    expect (seed, choice.plan.end.any(each => each.wine() == wines.size)) == (seed, false)
    compared += 1
  }

  expect compared > 3
}

test "a plan that hires nothing is printed, even if it was only found because of an offer" {
  (own, effort) = (tight_cellar(141, 11), 300_000)

  // If the search improves, choose another cellar.
  expect decide(own, effort) is :not_found(_, _, _)

  last_day = own.workdays.last() else panic("there's a working day")
  terms = Hire { from: last_day, until: last_day, price: 5 }
  offer = Tank { name: "H", capacity: 100_000, minimum: 100_000, hire: terms }
  expect decide(Cellar { ..own, offers: [offer] }, effort) is :planned(choice)
    and report.plan(choice.cellar, choice.plan).starts_with("No tank needs to be hired.\n")
}
