fn position(called: Money, work: [Work]) -> Position {
  Position { member_id: 1, segment_id: 1, called, work: copy work }
}

test "a saving is kept while its line is open, and then reduces the next call" {
  next = Work { reserved: 50 }
  expect position(100, [Work { reserved: 100, cost: 70 }, next]).to_call(50) == 50
  expect position(100, [Work { cost: 70 }, next]).to_call(50) == 20
}

test "an overrun is called at once, though another line is still unspent" {
  expect position(200, [Work { reserved: 100, cost: 130 }, Work { reserved: 100 }]).to_call(0) == 30
}

test "a surplus that's larger than the next call is carried on" {
  large = position(100, [Work { cost: 10 }, Work { reserved: 50 }])
  expect large.to_call(50) == 0 and large.difference() == -40
}

test "a disputed cost is neither called nor given back" {
  work = [Work { cost: 130, disputed: 130 }, Work { reserved: 50 }]
  for called in [Money(0), 100, 130] { expect position(called, work).to_call(50) == 50 }
  expect position(140, work).to_call(50) == 40
}
