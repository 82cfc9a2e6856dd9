// Cellars of real size that are known to have a plan. The work is made up first, and the demands
// are then made as strict as that work allows, so there isn't a liter, a wash or a day to spare.
import random { Rng }
import ./audit
import ./cellar { Blend, Cellar, Contents, Tank, TankId, WineId }
import ./samples { cellar_of, september }
import ./steps { Pump, Step }

const sizes: List<Int> = [500, 1000, 2500, 5000, 5000, 8000, 10_000, 20_000]

pub fn tight_cellar(seed: Int, tank_count: Size) -> Cellar {
  var rng = random.new(seed)
  loose = crowded_cellar(edit rng, tank_count)
  var work = Work { cellar: loose, contents: loose.start }
  for _ in 0..rng.between(1, 4) {
    for _ in 0..rng.between(1, tank_count) { work.draw_off(edit rng, rng.below(tank_count)) }
    work.end_day()
  }

  cellar = work.strictest_cellar()
  expect audit.check(cellar, work.days) succeeds
  cellar
}

// Each blend is made of any of the wines and blends before it, so they often overlap and nest.
fn crowded_cellar(edit rng: Rng, tank_count: Size) -> Cellar {
  plain_wines = rng.between(3, 3 + tank_count / 2)
  wine_count = plain_wines + rng.below(5)
  var blends = List<Blend>(), tanks = List<Tank>(), start = List<Contents>()
  for wine in plain_wines..wine_count {
    earlier = List<WineId>.filled_by(wine, id => id)
    blends.push(Blend { wine, parts: rng.sample(earlier, rng.between(2, 3)) })
  }

  rng.shuffle(edit blends)
  for id in 0..tank_count {
    capacity = sizes[rng.below(sizes.size)] + if rng.chance(0.5) { rng.below(200) } else { 0 }
    level = if rng.chance(0.7) { capacity } else { rng.between(100, capacity) }
    loss = rng.below(3) * level / 50
    tanks.push(Tank { name: "T{id}", capacity, minimum: 0 })
    start.push(match id % 8 {
      0 => if rng.chance(0.5) { :clean } else { :dirty(none) }
      1..=4 => :on_sediment(rng.below(wine_count), level - loss, loss)
      else => :filled(rng.below(wine_count), level)
    })
  }

  Cellar {
    ..cellar_of([]),
    tanks,
    start,
    wines: List.filled_by(wine_count, wine => "W{wine}"),
    blends,
    smallest_harvest_tank: rng.below(2) * 2500,
  }
}

data Work {
  cellar: Cellar,
  contents: List<Contents>,
  today: List<Step> = [],
  days: List<List<Step>> = [],
  nights: List<List<Contents>> = [],
}

// Takes the step if the rules allow it.
fn Work.attempt(edit self, step: Step) {
  steps.apply(@cellar, edit @contents, step) catch _ { return }
  @today.push(step)
}

// Pumps all that will fit into other tanks, and tops up those with wine in them first.
fn Work.draw_off(edit self, edit rng: Rng, source: TankId) {
  var targets = @cellar.tank_ids()
  rng.shuffle(edit targets)
  for target in targets.sorted_by(id => @contents[id].is_empty()) {
    headroom = @cellar.tanks[target].headroom(@contents[target])
    pump = Pump { source, target, liters: min(@contents[source].clear_liters(), headroom) }
    if pump.liters == 0 { continue }
    wines = [source, target].filter_map(id => @contents[id].wine())
    blend = @cellar.blends.first_where(each => wines.all(wine => each.allows(wine)))?.wine
    @attempt(:wash(target))
    @attempt(:pump(Pump { ..pump, blend }))
  }

  @attempt(:drain(source))
}

fn Work.end_day(edit self) {
  for id in @cellar.tank_ids() { @attempt(:wash(id)) }
  @days.push(replace(edit @today, []))
  @nights.push(@contents)
}

fn Work.strictest_cellar(self) -> Cellar {
  var tanks = copy @cellar.tanks, start = copy @cellar.start
  for id, edit tank in tanks {
    levels = @nights.map(night => night[id].level()).filter(level => level > 0)
    tank.minimum = levels.min() else tank.capacity

    // Only the racking that was done is asked for.
    if @contents[id] is :on_sediment(wine, _, _) { start[id] = :filled(wine, start[id].level()) }
  }

  Cellar {
    ..@cellar,
    tanks,
    start,
    workdays: List.filled_by(@days.size, day => september(day + 1)),
    harvest_day: september(@days.size + 1),
    room_needed: audit.harvest_room(@cellar, @contents),
    liters_per_day: @busiest_day(steps.liters_pumped),
    washes_per_day: @busiest_day(steps.wash_count),
  }
}

// A cellar file can't give a limit of less than 1.
fn Work.busiest_day(self, load: fn([Step]) -> Int) -> Int {
  max(@days.map(day => load(day)).max() else 0, 1)
}
