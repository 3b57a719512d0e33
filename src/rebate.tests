import ./values { Area, Resistance }

fn quote_of(element: Element, area: Area, r_before: Resistance, r_after: Resistance) -> Int {
  quote(element, Measurements { area, r_before, r_after })
}

test quote_of {
  :roof, 100, 100, 700   => 110_000  // The gain counts as 500.
  :roof, 91, 137, 610    => 94_694   // It's rounded down once, at the end.
  :roof, 1, 599, 600     => 2
  :roof, 100, 0, 599     => 0
  :wall, 200, 50, 550    => 480_000
  :wall, 1, 0, 300       => 1440
  :wall, 1, 0, 299       => 0
  :wall, 10_000, 0, 2000 => 24_000_000
  :wall, 10, 700, 700    => 0
  :wall, 10, 700, 600    => 0
  :floor, 40, 50, 300    => 31_000
  :floor, 1, 0, 250      => 775
  :floor, 1, 0, 249      => 0
}

test award {
  480_000, 0, 110_000                 => :granted(390_000)
  5, 250_000, 249_999                 => :granted(1)
  5, 250_000, 250_000                 => :dwelling_cap
  0, 250_000, 250_000                 => :not_eligible
  5, Int.max_value(), Int.max_value() => :dwelling_cap
}

test promotion {
  0, []          => Promotion { count: 0, left: 0 }
  10, [4, 6]     => Promotion { count: 2, left: 0 }
  10, [4, 7, 1]  => Promotion { count: 1, left: 6 }
  10, [11, 1, 1] => Promotion { count: 0, left: 10 }
}

test "a payout follows the measurements, up to the amount" {
  measured = Measurements { area: 91, r_before: 137, r_after: 610 }
  expect settlement(110_000, :roof, measured) == Settlement { payout: 94_694, released: 15_306 }
  expect settlement(90_000, :roof, measured) == Settlement { payout: 90_000, released: 0 }
}
