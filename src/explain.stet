// Says what blocked the plan, and is clear about whether it's certain that there's none.
import ./audit
import ./blockers { Blocker, Lot }
import ./cellar { Cellar, Contents, Liters, TankId }
import ./extra_tank
import ./planner { Remedy }
import ./report { liters }

fn bullets(lines: [Text]) -> Text { lines.map(line => "  - {line}\n").join("") }

pub fn impossible(cellar: Cellar, reasons: [Blocker], tank: Liters?) -> Text {
  proved require not audit.has_plan_with_offers(cellar)
  proved require if tank is some(size) { extra_tank.is_enough(cellar, size) }

  with_all = cellar.hiring(cellar.offer_ids())
  "No plan is possible.\n"
    + bullets(reasons.map(reason => blocker(with_all, reason)))
    + if tank is some(size) { "{one_more_tank(size)}\n" } else { "" }
}

fn one_more_tank(size: Liters) -> Text {
  "There is a plan with one more tank of {liters(size)} that has no minimum fill."
}

fn blocker(cellar: Cellar, reason: Blocker) -> Text {
  daily = liters(cellar.liters_per_day)
  needed = liters(cellar.room_needed)
  match reason {
    :left_on_sediment(name) => "{name} has to be racked, but it's to be left alone."
    :left_underfilled(name) => "{name} is below its minimum fill, but it's to be left alone."
    :too_little_space(most) =>
      "The harvest needs {needed}, but at most {liters(most)} can be freed for it."
    :too_much_to_rack(amount) => "There are {liters(amount)} to rack, but only {workdays(cellar.workdays.size)} at {daily} a day."
    :too_large_to_rack(tank, amount) =>
      "Racking {cellar.tanks[tank].name} means pumping at least {liters(amount)} on one day, "
        + "and the limit is {daily}."
    :too_far_to_settle(tank, amount) =>
      "{cellar.tanks[tank].name} is below its minimum. To top it up or empty it by the first night "
        + "means pumping at least {liters(amount)}, and the limit is {daily}."
    :nowhere_to_rack(tank) => "{cellar.tanks[tank].name} has to be racked, but the other tanks can't hold all the wines meanwhile."
    :no_combination(lot, nearest) => no_combination(cellar, lot, nearest)
    :no_layout =>
      "Each wine fits some of the tanks at their minimum fill, but there aren't enough of those "
        + "for all the wines at once."
    :no_layout_with_room =>
      "No layout gives every wine tanks at their minimum fill, and leaves {needed} for the harvest."
  }
}

fn workdays(count: Int) -> Text { count.with_noun("working day", "working days") }

fn no_combination(cellar: Cellar, lot: Lot, nearest: [Int]) -> Text {
  names = lot.wines.map(wine => cellar.wines[wine]).join(" and ")
  hint = if nearest.is_empty() {
    ""
  } else {
    " It would take {nearest.map(amount => liters(amount)).join(" or ")}."
  }

  "No combination of tanks holds the {liters(lot.liters)} of {names} at their minimum fill.{hint}"
}

pub fn not_found(
  cellar: Cellar,
  closest: [Contents],
  remedy: Remedy?,
  tank: Liters? = none,
) -> Text {
  proved require if remedy is some(change) {
    any hired: Cellar {
      hired.is_hired_from(cellar) and audit.has_plan(change.applied_to(hired))
    }
  }

  proved require if tank is some(size) { extra_tank.is_enough(cellar, size) }

  advice = match remedy {
    some(:more_days(count)) =>
      "There is a plan with {workdays(count)}, in place of {cellar.workdays.size}."
    some(:higher_limits(amount, washes)) =>
      "There is a plan with {liters(amount)} and {washes.with_noun("wash", "washes")} a day."
    none if tank is some(size) => one_more_tank(size)
    none =>
      "None was found with more days or higher limits. Another empty tank or a blend may help."
  }

  "No plan was found, though one may exist. In the closest attempt:\n"
    + bullets(unmet_needs(cellar.hiring(cellar.offer_ids()), closest))
    + "{advice}\n"
}

fn unmet_needs(cellar: Cellar, contents: [Contents]) -> List<Text> {
  // The search goes no further until the first night is safe, so the rest would mean nothing.
  underfilled = cellar.underfilled(contents)
  if not underfilled.is_empty() {
    blamed = Set.of(underfilled.flat_map(id => to_blame(cellar, id, contents[id])))
    return blamed.keys().sorted().map(id => {
      "{cellar.tanks[id].name} has {holding(cellar, cellar.start[id])} on the first night, "
        + "and its minimum is {liters(cellar.tanks[id].minimum)}."
    })
  }

  var needs = List<Text>(), room = 0
  for id, tank in cellar.tanks {
    if contents[id].is_empty() { room += cellar.room_in(tank) }
    if contents[id].needs_racking() {
      needs.push("{tank.name} still has {holding(cellar, contents[id])} on its sediment.")
    } else if tank.goes_back() and not contents[id].is_empty() {
      needs.push("{tank.name} has to go back, but still has {holding(cellar, contents[id])}.")
    }
  }

  if room < cellar.room_needed {
    needs.push("The harvest has {liters(room)} of the {liters(cellar.room_needed)} that it needs.")
  } else if needs.is_empty() {
    needs.push("The tanks for the harvest are empty, but aren't all washed in time.")
  }

  needs
}

// An attempt may only have moved the trouble to the `underfilled` tank, by steps that the reader
// never sees. This returns the tanks in which it may have begun.
fn to_blame(cellar: Cellar, underfilled: TankId, contents: Contents) -> List<TankId> {
  claim every id in result {
    cellar.start[id].wine() is not none and cellar.start[id].level() < cellar.tanks[id].minimum
  }

  claim result.is_empty() == cellar.underfilled(cellar.start).is_empty()

  at_start = cellar.underfilled(cellar.start)
  same_wine = at_start.filter(id => cellar.start[id].wine() == contents.wine())
  if same_wine.has(underfilled) { return [underfilled] }
  if same_wine.is_empty() { at_start } else { same_wine }
}

fn holding(cellar: Cellar, contents: Contents) -> Text {
  wine = contents.wine() else panic("only a tank with wine in it has an unmet need")
  "{liters(contents.level())} of {cellar.wines[wine]}"
}
