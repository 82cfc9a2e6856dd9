import ./samples { cellar_of, house_red, merlot, pump, syrah, white }

// Takes the steps in a cellar of two 1,000 L tanks.
fn after(first: Contents, second: Contents, steps: [Step]) -> (Contents, Contents) {
  cellar = cellar_of([(1000, first), (1000, second)])
  var tanks = copy cellar.start
  for step in steps { apply(cellar, edit tanks, step) }
  (tanks[0], tanks[1])
}

fn blending(mix: WineId) -> Step {
  :pump(Pump { source: 0, target: 1, liters: 100, blend: mix })
}

test "a pump moves wine, and leaves an emptied tank dirty" {
  expect after(:filled(merlot, 900), :clean, [pump(0, 1, 400)])
    == (:filled(merlot, 500), :filled(merlot, 400))
  expect after(:filled(merlot, 900), :filled(merlot, 100), [pump(0, 1, 900)])
    == (:dirty(merlot), :filled(merlot, 1000))
}

test "a pump needs wine to draw and somewhere to put it" {
  expect after(:filled(merlot, 900), :filled(merlot, 101), [pump(0, 1, 900)]) fails :overflow
  expect after(:filled(merlot, 900), :clean, [pump(0, 1, 901)]) fails :too_little_wine
  expect after(:clean, :clean, [pump(0, 1, 1)]) fails :too_little_wine
  expect after(:filled(merlot, 900), :clean, [pump(0, 1, 0)]) fails :nothing_to_pump
  expect after(:filled(merlot, 900), :clean, [pump(0, 0, 1)]) fails :same_tank
}

test "a dirty tank only takes the wine that it last held" {
  full: Contents = :filled(merlot, 900)
  expect after(full, :dirty(merlot), [pump(0, 1, 900)]).1 == full
  expect after(full, each(Contents.dirty(syrah), :dirty(none)), [pump(0, 1, 900)]) fails :unwashed
  expect after(full, :dirty(syrah), [:wash(1), pump(0, 1, 900)]).1 == full
  expect after(full, :clean, [:wash(each(0, 1))]) fails :not_dirty
}

test "wines only mix into a blend that's approved for both" {
  source: Contents = :filled(merlot, 900)
  expect after(source, :filled(each(syrah, house_red), 800), [blending(house_red)]).1
    == :filled(house_red, 900)
  expect after(source, :filled(syrah, 800), [pump(0, 1, 100)]) fails :unapproved_blend
  expect after(source, :filled(syrah, 800), [blending(syrah)]) fails :unapproved_blend
  expect after(source, :filled(white, 800), [blending(house_red)]) fails :unapproved_blend
  expect after(:filled(white, 800), source, [blending(house_red)]) fails :unapproved_blend
}

test "racking leaves the sediment behind, to be drained and washed out" {
  lees: Contents = :on_sediment(merlot, 950, 50)
  expect after(lees, :clean, [pump(0, 1, 950), :drain(0)]) == (:dirty(none), :filled(merlot, 950))
  expect after(lees, :clean, [pump(0, 1, 951)]) fails :too_little_wine
  expect after(lees, :clean, [pump(0, 1, 949), :drain(0)]) fails :not_drawn_off
  expect after(lees, :clean, [pump(0, 1, 950), pump(1, 0, 950)]) fails :onto_sediment
  expect after(lees, :clean, [pump(0, 1, 950), :drain(0), pump(1, 0, 950)]) fails :unwashed
}
