test split {
  100, [1, 1, 1]                   => [33.34, 33.33, 33.33]
  0.01, [1, 2]                     => [0, 0.01]
  0.02, [0, 1, 1, 1]               => [0, 0.01, 0.01, 0]
  0, [3, 4]                        => [0, 0]
  100_000_000_000, [99_999_999, 1] => [99_999_999_000, 1_000]
}

test "shares that don't add up to 100% divide the whole amount" {
  shares = [Share { member_id: 7, percent: 30 }, Share { member_id: 9, percent: 20 }]
  expect apportion(10.01, shares)
    == [Portion { member_id: 7, amount: 6.01 }, Portion { member_id: 9, amount: 4 }]
}

test pay_off {
  50, [60, 40]             => [30, 20]
  50, [60, 0]              => [50, 0]
  500, [60, 40]            => [60, 40]
  0.02, [0.01, 0.01, 0.01] => [0.01, 0.01, 0]
  5, []                    => []
}

// The shares are 50, 30 and 20.
fn evened(amount: Money, present: [Money]) -> List<Money> {
  shares = [Percent(50), 30, 20].map(percent => Share { member_id: 1, percent })
  even_up(amount, shares, present).map(portion => portion.amount)
}

test evened {
  10, [0, 0, 0]                            => [5, 3, 2]
  50, [0, 30, 20]                          => [50, 0, 0]
  40, [0, 0, 60]                           => [25, 15, 0]
  0.01, [40, 20, 39.99]                    => [0.01, 0, 0]
  100_000_000_000, [100_000_000_000, 0, 0] => [0, 60_000_000_000, 40_000_000_000]
}
