fn fuel_finding(amount: Money) -> Finding {
  Finding {
    difference: Difference { cause: :fuel, effect: Price { fuel: amount } },
    disputed: amount,
  }
}

test "of equal findings, the earlier counts as the larger" {
  expect with_larger([fuel_finding(1), fuel_finding(4), fuel_finding(1)]) == [
    Largest { count: 2, effect: Price { fuel: 5 }, disputed: 5 },
    Largest { count: 1, effect: Price { fuel: 4 }, disputed: 4 },
    Largest { count: 3, effect: Price { fuel: 6 }, disputed: 6 },
  ]
}
