// Writes a plan for people: the daily work orders, the final map and the account of each wine.
import time
import unicode
import ./audit { Plan }
import ./cellar { Cellar, Contents, Tank, TankId, WineId }
import ./preference { most_to_compare }
import ./steps { Pump, Step }

pub fn liters(amount: Int) -> Text { "{amount.with_commas()} L" }

const weekday_names: List<Text> = [
  "Monday", "Tuesday", "Wednesday", "Thursday", "Friday", "Saturday", "Sunday",
]

pub fn day_name(date: time.Date) -> Text { "{weekday_names[date.weekday() - 1]} {date}" }

fn indented_table(rows: [List<Text>], alignments: [unicode.Align]) -> Text {
  unicode.format_table(rows, alignments).lines().map(line => "  {line}\n").join("")
}

// What happened to one wine. `blended` is negative for a wine that went into blends.
data Account { start: Int = 0, lost: Int = 0, blended: Int = 0, end: Int = 0 }

// Follows the plan's steps, since an order names the wine that's in the tank at that moment.
type Walk { cellar: read Cellar, contents: List<Contents>, accounts: List<Account> }

pub fn plan(cellar: Cellar, plan: Plan) -> Text {
  proved require plan.is_for(cellar)

  var walk = Walk {
    cellar,
    contents: cellar.start,
    accounts: List.filled(cellar.wines.size, Account {}),
  }

  var sections = List<Text>()
  for number, day in plan.days {
    if not day.steps.is_empty() {
      sections.push(walk.work_order(cellar.workdays[number], day.steps))
    }
  }

  if sections.is_empty() { sections.push("There's no work to do.\n") }
  sections.push(final_map(cellar, plan.end))
  sections.push(walk.wine_accounts(plan.end))
  if not cellar.offers.is_empty() { sections.insert(0, hires(cellar)) }
  sections.join("\n")
}

fn hires(cellar: Cellar) -> Text {
  var lines = cellar.tanks.filter_map(tank => {
    hire = try tank.hire
    end = if hire.until is some(until) { "until {until}" } else { "through the harvest" }
    "Hire {tank.name}, {liters(tank.capacity)}, from {hire.from} {end}, for {hire.price.with_commas()}.\n"
  })

  if lines.is_empty() { return "No tank needs to be hired.\n" }
  lines.push("The hire comes to {cellar.tanks.sum(tank => tank.price()).with_commas()}.\n")
  if cellar.offers.size > most_to_compare {
    lines.push("With more than six offers, a cheaper set may exist.\n")
  }

  lines.join("")
}

fn Walk.work_order(edit self, date: time.Date, day: [Step]) -> Text {
  pumped = liters(steps.liters_pumped(day))
  washes = steps.wash_count(day).with_noun("tank", "tanks")
  var rows = List<List<Text>>()
  for position, step in day { rows.push(["{position + 1}."] + @take_step(step)) }
  "{day_name(date)}: pump {pumped}, wash {washes}\n"
    + indented_table(rows, [:right, :left, :left, :right])
}

fn Walk.wine_in(self, tank: TankId) -> WineId {
  @contents[tank].wine() else panic("the plan was audited, so the tank has wine in it")
}

// Takes the step, and returns the cells of its order.
fn Walk.take_step(edit self, step: Step) -> List<Text> {
  cells: List<Text> = match step {
    :pump(pump) => @pump_order(pump)
    :drain(tank) => {
      (wine, sediment) = (@wine_in(tank), @contents[tank].sediment())
      @accounts[wine].lost += sediment
      ["Drain", @cellar.tanks[tank].name, liters(sediment), "{@cellar.wines[wine]} sediment"]
    }
    :wash(tank) => ["Wash", @cellar.tanks[tank].name]
  }

  steps.apply(@cellar, edit @contents, step) catch _ { panic("the plan was audited") }
  cells
}

fn Walk.pump_order(edit self, pump: Pump) -> List<Text> {
  (source, target) = (@cellar.tanks[pump.source].name[..], @cellar.tanks[pump.target].name[..])
  is_racking = @contents[pump.source].needs_racking()
  left = @contents[pump.source].clear_liters() - pump.liters
  source_after = if left > 0 {
    "down to {liters(left + @contents[pump.source].sediment())}"
  } else if is_racking {
    "down to its sediment"
  } else {
    "empty"
  }

  var action = if is_racking { "Rack" } else { "Pump" }
  wine = @wine_in(pump.source)
  var description = copy @cellar.wines[wine]
  if pump.blend is some(mix) and @contents[pump.target].wine() is some(held) and held != wine {
    action = "Blend"
    description += " into {@cellar.wines[held]}, making {@cellar.wines[mix]}"
    @record_blending(wine, mix, pump.liters)
    @record_blending(held, mix, @contents[pump.target].level())
  }

  [
    action,
    "{source} -> {target}",
    liters(pump.liters),
    description,
    "{source} {source_after}, {target} up to {liters(@contents[pump.target].level() + pump.liters)}",
  ]
}

fn Walk.record_blending(edit self, part: WineId, mix: WineId, amount: Int) {
  @accounts[part].blended -= amount
  @accounts[mix].blended += amount
}

fn final_map(cellar: Cellar, contents: [Contents]) -> Text {
  var rows: List<List<Text>> = [["Tank", "Size", "Level", "", "Fill", "Contents"]]
  for id, tank in cellar.tanks {
    if not tank.goes_back() {
      rows.push(map_row(tank, contents[id], state_of(cellar, tank, contents[id])))
    }
  }

  for left in cellar.left_alone {
    held = if left.contents.wine() is some(wine) { cellar.wines[wine][..] } else { "empty" }
    rows.insert(1 + left.position, map_row(left.tank, left.contents, "{held}, left alone"))
  }

  room = audit.harvest_room(cellar, contents)
  "The cellar on harvest day, {day_name(cellar.harvest_day)}\n"
    + indented_table(rows, [:left, :right, :right, :left, :right])
    + "  Room for the harvest: {liters(room)}, with {liters(cellar.room_needed)} needed\n"
}

fn state_of(cellar: Cellar, tank: Tank, contents: Contents) -> Text {
  if contents.wine() is some(wine) {
    cellar.wines[wine]
  } else if contents is :dirty(_) {
    "empty, not washed"
  } else if cellar.room_in(tank) > 0 {
    "empty, ready for the harvest"
  } else {
    "empty, washed"
  }
}

// A fill is rounded down, so that only a full tank looks full.
fn map_row(tank: Tank, contents: Contents, state: Str) -> List<Text> {
  percent = contents.level() * 100 / tank.capacity
  gauge = "[{"#".repeat(percent / 10).pad_end(10)}]"
  if contents.is_empty() {
    return [tank.name, liters(tank.capacity), "", gauge, "", state]
  }

  [tank.name, liters(tank.capacity), liters(contents.level()), gauge, "{percent}%", state]
}

fn Walk.wine_accounts(edit self, end: [Contents]) -> Text {
  for id, at_start in @cellar.start {
    if at_start.wine() is some(wine) { @accounts[wine].start += at_start.level() }
    if end[id].wine() is some(wine) { @accounts[wine].end += end[id].level() }
  }

  for left in @cellar.left_alone {
    wine = left.contents.wine() else continue
    @accounts[wine].start += left.contents.level()
    @accounts[wine].end += left.contents.level()
  }

  var rows: List<List<Text>> = [["Wine", "At the start", "Sediment", "Blending", "At the end"]]
  for wine, account in @accounts {
    if account != Account {} { rows.push(account.row(@cellar.wines[wine])) }
  }

  total = Account {
    start: @accounts.sum(account => account.start),
    lost: @accounts.sum(account => account.lost),
    blended: @accounts.sum(account => account.blended),
    end: @accounts.sum(account => account.end),
  }

  rows.push(total.row("Total"))
  "Where every liter went\n" + indented_table(rows, [:left, :right, :right, :right, :right])
}

fn Account.row(self, name: Str) -> List<Text> {
  if @start - @lost + @blended != @end { panic("the account of {name} doesn't add up") }
  [name, liters(@start), change(-@lost), change(@blended), liters(@end)]
}

fn change(amount: Int) -> Text {
  if amount == 0 { "" } else if amount > 0 { "+{liters(amount)}" } else { liters(amount) }
}
