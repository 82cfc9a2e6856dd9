// Choices for the other tests.
import ./cellar { Tank }
import ./samples { cellar_of, hire, house_red, merlot, syrah }
import ./steps { Pump, Step }

// The Merlot has to be topped up with the Syrah, or else go into the offered tank.
pub fn blend_or_hire(price: Size) -> Cellar {
  Cellar {
    ..cellar_of([(1000, :filled(merlot, 600)), (400, :filled(syrah, 400))]),
    offers: [Tank { name: "H", capacity: 600, minimum: 0, hire: hire(1, none, price) }],
  }
}

pub fn topping_up() -> Step {
  :pump(Pump { source: 1, target: 0, liters: 400, blend: house_red })
}

pub fn hired_for(cellar: Cellar, step: Step) -> Choice {
  hired = cellar.hiring([0])
  Choice { taken: [0], cellar: hired, plan: audit.check(hired, [[step]]) }
}
