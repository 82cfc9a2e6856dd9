import ./samples { cellar_of, merlot, pump, syrah }

fn regroup(tanks: [(Liters, Contents)], leaving: [TankId], entering: [TankId]) -> List<Step> {
  cellar = cellar_of(tanks)
  Pool(cellar, cellar.start, merlot).regroup(leaving, entering)
}

test "racking into two tanks washes them as needed, and drains the sediment" {
  tanks: List<(Liters, Contents)> = [
    (2000, :on_sediment(merlot, 1850, 50)),
    (1000, :dirty(merlot)),
    (1000, :dirty(syrah)),
  ]
  expect regroup(tanks, [0], [1, 2]) == [pump(0, 1, 950), :wash(2), pump(0, 2, 900), :drain(0)]
}

test "a full tank makes up what a new one lacks" {
  tanks: List<(Liters, Contents)> = [
    (2000, :filled(merlot, 850)),
    (1000, :filled(merlot, 1000)),
    (1000, :clean),
  ]
  expect regroup(tanks, [0], [2]) == [pump(0, 2, 850), pump(1, 2, 50)]
}

test "what doesn't fit goes to the same wine's other tanks, but not onto sediment" {
  tanks: List<(Liters, Contents)> = [
    (2000, :filled(merlot, 1050)),
    (2000, :on_sediment(merlot, 1800, 10)),
    (2000, :filled(syrah, 1800)),
    (1000, :filled(merlot, 900)),
    (1000, :clean),
  ]
  expect regroup(tanks, [0], [4]) == [pump(0, 4, 1000), pump(0, 3, 50)]
}

test "topping up leaves alone a tank that it can't bring to its minimum" {
  tanks: List<(Liters, Contents)> = [
    (1000, :filled(merlot, 1000)),
    (1000, :filled(merlot, 820)),
    (1000, :filled(merlot, 870)),
  ]
  expect regroup(tanks, [], []) == [pump(0, 2, 30)]
}
