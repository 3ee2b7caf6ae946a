fn renewing(price: Money, times: Size?, increase_percent: Percent = 0) -> Costs {
  Costs { first_term: 100, renewals: Renewals { price, increase_percent, times } }
}

expect value_of(Costs { first_term: 100, one_off: 20.50 }) == :exactly(120.50)

test "every renewal is counted" {
  expect value_of(renewing(200, 0)) == :exactly(100)
  expect value_of(renewing(200, 3)) == :exactly(700)
}

test "increases compound, starting with the second renewal" {
  expect value_of(renewing(200, 0, 10)) == :exactly(100)
  expect value_of(renewing(200, 1, 10)) == :exactly(300)
  expect value_of(renewing(200, 3, 10)) == :exactly(762)
}

test "a fraction of a cent is rounded up" {
  expect value_of(renewing(0.01, 3, 0.01)) == :exactly(100.06)
}

test "renewing until canceled is above every limit, unless it's free" {
  expect value_of(renewing(0.01, none)) == :unlimited
  expect value_of(renewing(0, none, 5)) == :exactly(100)
  expect Value.unlimited.exceeds(Amount.units(Int.max_value()))
}

test "a value doesn't exceed a limit that it equals" {
  expect not Value.exactly(100).exceeds(100)
  expect Value.exactly(100.01).exceeds(100)
}

test "a huge number of renewals is valued or refused without delay" {
  expect value_of(renewing(0.01, 1_000_000_000_000)) == :exactly(10_000_000_100)
  expect value_of(renewing(0.01, 1 << 56, 0.01)) fails TooLarge {}
  expect value_of(renewing(1000, 1 << 56)) fails TooLarge {}
}

test "a total is refused only once it doesn't fit" {
  most = Amount.units(Int.max_value())
  expect value_of(Costs { first_term: most }) == :exactly(most)
  expect value_of(Costs { first_term: most, one_off: 0.01 }) fails TooLarge {}
}

fn cents(count: Int) -> Value { :exactly(Amount.units(count)) }

test "a tolerance is compared exactly, without rounding" {
  expect cents(6_600_000).is_within(10, cents(6_000_000))
  expect not cents(6_600_001).is_within(10, cents(6_000_000))
  expect cents(10_001).is_within(0.01, cents(10_000))
  expect not cents(10_000).is_within(0.01, cents(9_999))
  expect cents(each(0, 5)).is_within(0, cents(5)) and not cents(6).is_within(0, cents(5))
}

test "a tolerance copes with the largest and smallest amounts" {
  most = Int.max_value()
  widest: Percent = Hundredths.units(most)
  expect cents(most).is_within(each(0, widest), cents(most))
  expect not cents(most).is_within(0, cents(most - 1))
  expect cents(0).is_within(0, cents(each(0, most)))
  expect not cents(1).is_within(widest, cents(0))
  expect not Value.unlimited.is_within(widest, each(cents(most), :unlimited))
  expect not cents(0).is_within(widest, :unlimited)
}
