import ./samples { cellar_of, hire, merlot, pump }

// The wine has to be racked, and only fits the tank that it's in.
fn crowded() -> Cellar {
  Cellar { ..cellar_of([(1000, :on_sediment(merlot, 950, 50)), (2000, :clean)]), room_needed: 2000 }
}

fn out_and_back() -> List<Step> { [pump(0, 1, 950), :drain(0), :wash(0), pump(1, 0, 950)] }

test "a tank may be half empty during the day" {
  plan = check(crowded(), [out_and_back(), [:wash(1)]])
  expect plan.days[0].night == [:filled(merlot, 950), :dirty(merlot)]
  expect plan.end == [:filled(merlot, 950), :clean]
}

test "no tank may be half empty overnight, even if there's no work" {
  work = out_and_back()
  expect check(crowded(), [copy work[..3], [work[3], :wash(1)]]) fails :underfilled
  expect check(cellar_of([(1000, :filled(merlot, 899))]), []) fails :underfilled
  expect check(cellar_of([(1000, :filled(merlot, 900))]), []) succeeds
}

test "a day's work has to be within the crew's limits" {
  proposal = [out_and_back() + [:wash(1)]]
  expect check(Cellar { ..crowded(), liters_per_day: 1900, washes_per_day: 2 }, proposal) succeeds
  expect check(Cellar { ..crowded(), liters_per_day: 1899 }, proposal) fails :too_much_pumping
  expect check(Cellar { ..crowded(), washes_per_day: 1 }, proposal) fails :too_much_washing
}

test "the cellar has to be ready by harvest day" {
  expect check(crowded(), []) fails :not_racked
  expect check(crowded(), [out_and_back()]) fails :too_little_room
  expect check(crowded(), [out_and_back(), [], [:wash(1)]]) succeeds
  expect check(crowded(), [out_and_back(), [], [], [:wash(1)]]) fails :too_many_days
  expect check(Cellar { ..crowded(), smallest_harvest_tank: 2001 }, [
    out_and_back(),
    [:wash(1)],
  ]) fails :too_little_room
}

test "a step that's refused spoils the plan" {
  expect check(crowded(), [[pump(0, 1, 950), :drain(0), pump(1, 0, 950)]]) fails :unwashed
}

// The second tank is hired, and the harvest needs no room.
fn hiring(from: Int, until: Int?) -> Cellar {
  var cellar = Cellar { ..crowded(), room_needed: 0 }
  cellar.tanks[1].hire = hire(from, until)
  cellar
}

test "a hired tank is only used from its first day to its last" {
  work = out_and_back() + [:wash(1)]
  expect check(hiring(2, 2), [work]) fails :outside_hire
  expect check(hiring(2, 2), [[], work]) succeeds
  expect check(hiring(2, 2), [[], [], work]) fails :outside_hire
  expect check(hiring(2, none), [work]) fails :outside_hire
  expect check(hiring(2, none), [[], [], work]) succeeds
}

test "a tank that goes back is empty and washed by then" {
  expect check(hiring(1, 1), [out_and_back()]) fails :not_returnable
  expect check(hiring(1, 1), [out_and_back(), [:wash(1)]]) fails :outside_hire
  expect check(hiring(1, 2), [out_and_back(), [:wash(1)]]) succeeds
  expect check(hiring(1, none), [out_and_back()]) succeeds

  var cellar = hiring(1, 3)
  cellar.tanks[1].minimum = 0
  expect check(cellar, [copy out_and_back()[..3]]) fails :not_returnable
}

test "only a hired tank that stays is room for the harvest" {
  proposal = [out_and_back() + [:wash(1)]]
  expect check(Cellar { ..hiring(1, none), room_needed: 2000 }, proposal) succeeds
  expect check(Cellar { ..hiring(1, 3), room_needed: 1 }, proposal) fails :too_little_room
}

fn leaving_first(contents: Contents) -> Cellar {
  cellar_of([(1000, contents), (500, :clean)]).leaving(Set.of([0]))
}

test "a tank that's left alone isn't room for the harvest" {
  expect check(Cellar { ..leaving_first(:clean), room_needed: 500 }, []) succeeds
  expect check(Cellar { ..leaving_first(:clean), room_needed: 501 }, []) fails :too_little_room
}

test "a tank that's left alone still has to meet its minimum, and be off its sediment" {
  expect check(leaving_first(:dirty(none)), []) succeeds
  expect check(leaving_first(:filled(merlot, 900)), []) succeeds
  expect check(leaving_first(:filled(merlot, 899)), []) fails :underfilled
  expect check(leaving_first(:on_sediment(merlot, 1000, 0)), []) fails :not_racked
}
