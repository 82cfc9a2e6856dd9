import ./choice { blend_or_hire, hired_for, topping_up }
import ./samples { offered, pump }

test "with more than six offers, a tie in price only goes to a set that's a part of the other" {
  prices: List<Size> = [5, 5, 10, 0, 10, 9, 99]
  count = each(6, 7)
  cellar = offered(prices[..count].map(price => (1000, price)))
  expect outranks(cellar, [5], [0, 1]) and not outranks(cellar, [0, 1], [5])
  expect outranks(cellar, [2], [2, 3]) and not outranks(cellar, [2, 3], [2])
  expect outranks(cellar, [2], [0, 1]) == (count == 6) and not outranks(cellar, [0, 1], [2])
  expect outranks(cellar, [2], [4]) == (count == 6) and not outranks(cellar, [4], [2])
  expect not outranks(cellar, [2], [2])
}

test "of two plans that hire the same tanks, the one that blends less is kept" {
  cellar = blend_or_hire(400)
  (blended, apart) = (hired_for(cellar, topping_up()), hired_for(cellar, pump(0, 2, 600)))
  expect winner(cellar, blended, apart) == apart and winner(cellar, apart, blended) == apart
}
