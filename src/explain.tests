import ./model
import ./planner
import ./planted { tight_cellar }
import ./samples {
  cellar_of, hire, merlot, syrah, tiny_cellar, tiny_cellar_with_blends, tiny_cellar_with_offers,
  white,
}
import ./search

fn figure(word: Str) -> Int {
  word.replace(",", "").to_int() else panic("{word} isn't a number")
}

// Changes the cellar as its master would, who has only the printed sentence to go by.
fn following(cellar: Cellar, advice: Str) -> Cellar {
  match advice.trim_prefix("There is a plan with ").trim_suffix(".").words().list() {
    [days, "working", "days,", "in", "place", "of", given] => {
      expect figure(given) == cellar.workdays.size
      Cellar { ..cellar, workdays: List.filled(figure(days), cellar.harvest_day) }
    }
    [amount, "L", "and", washes, "wash" | "washes", "a", "day"] => Cellar {
      ..cellar,
      liters_per_day: figure(amount),
      washes_per_day: figure(washes),
    }
    else => panic("this advice is in neither form: {advice}")
  }
}

test "the exhaustive model has a plan with the figures that the advice prints" {
  set_time_limit(120s)
  var needed_days = 0, needed_liters = 0, needed_washes = 0
  for seed in 0..1000 {
    var cellar = Cellar { ..tiny_cellar(seed), blends: [], washes_per_day: 1 }
    cellar.workdays.truncate(1 + seed % 2)
    if seed % 3 > 0 {
      cellar.start = cellar.start.map(each => if each is :clean { :dirty(none) } else { each })
    }

    :not_found(closest, some(remedy)) = planner.decide(cellar, 3_000_000) else continue
    advice = not_found(cellar, closest, remedy).lines().last() else panic("nothing was printed")
    eased = following(cellar, advice)
    expect (seed, advice, model.has_plan(eased)) == (seed, advice, true)

    if eased.workdays.size > cellar.workdays.size and not model.has_plan(cellar) {
      needed_days += 1
    }

    if not model.has_plan(Cellar { ..eased, liters_per_day: cellar.liters_per_day }) {
      needed_liters += 1
    }

    if not model.has_plan(Cellar { ..eased, washes_per_day: 1 }) { needed_washes += 1 }
  }

  // A wrong figure only shows in a cellar that can't do without the right one.
  expect needed_days > 10 and needed_liters > 10 and needed_washes > 10
}

test "the closest attempt names a hired tank that it couldn't empty" {
  var cellar = cellar_of([(1000, :on_sediment(merlot, 950, 50)), (1000, :clean)])
  cellar.tanks[1].hire = hire(1, 1)
  expect unmet_needs(cellar, [:dirty(none), :filled(merlot, 950)])
    == ["T1 has to go back, but still has 950 L of Merlot."]
}

test "each line on the first night is true of a tank that starts below its minimum" {
  set_time_limit(120s)
  var disturbed = 0
  for seed in 0..1000 {
    cellar = match seed % 4 {
      0 => tiny_cellar_with_blends(seed)
      1 => tiny_cellar_with_offers(seed, most_tanks: 4, offers: 2)
      else => Cellar { ..tight_cellar(seed, 6 + seed % 15), washes_per_day: 1 }
    }

    with_all = cellar.hiring(cellar.offer_ids())
    :stuck(closest) = search.run(with_all, 20_000) else continue
    true_lines = cellar.tank_ids().filter_map(id => {
      (tank, level) = (cellar.tanks[id], cellar.start[id].level())
      wine = cellar.wines[try cellar.start[id].wine()]
      if level >= tank.minimum { return none }
      "  - {tank.name} has {level.with_commas()} L of {wine} on the first night, "
        + "and its minimum is {tank.minimum.with_commas()} L."
    })

    output = not_found(cellar, closest, none)
    printed = output.lines().filter(line => line.contains("first night"))
    for line in printed {
      expect (seed, true_lines.any(each => each == line)) == (seed, true)
    }

    underfilled = with_all.underfilled(closest)
    expect (seed, printed.is_empty()) == (seed, underfilled.is_empty())
    if underfilled.any(id => closest[id] != with_all.start[id]) { disturbed += 1 }
  }

  expect disturbed > 20
}

test "wine that's short in another tank is traced to the tanks that start low with it, or else to all" {
  cellar = cellar_of([
    (1000, :filled(merlot, 500)),
    (1000, :filled(syrah, 500)),
    (1000, :filled(merlot, 300)),
    (1000, :filled(white, 1000)),
    (2000, :clean),
  ])
  expect to_blame(cellar, 2, :filled(merlot, 800)) == [2]
  expect to_blame(cellar, 4, :filled(merlot, 800)) == [0, 2]
  expect to_blame(cellar, 0, :filled(syrah, 500)) == [1]
  expect to_blame(cellar, 4, :filled(white, 1000)) == [0, 1, 2]
}
