// Works out how much a contract commits the company to, with all of its renewals.
import json { Json }

pub type Amount = Decimal(2)
pub type Money = Amount where it >= 0
pub type Hundredths = Decimal(2)
pub type Percent = Hundredths where it >= 0

pub data Costs is Json { first_term: Money, one_off: Money = 0, renewals: Renewals? = none }

pub data Renewals is Json {
  price: Money,                   // for the first renewal
  increase_percent: Percent = 0,  // from each renewal to the next
  times: Size? = none,            // Without a number, the contract renews until it's canceled.
}

pub type Value = exactly(Money) | unlimited

// The total doesn't fit in a Money.
pub data TooLarge {}

TooLarge is Shown {
  fn text(self) -> Text { "the contract's value is too large to work out" }
}

pub fn Value.exceeds(self, limit: Money) -> Bool {
  match self {
    :exactly(amount) => amount > limit
    :unlimited => true
  }
}

// 100%, in the units of a Percent.
const whole = 10_000

// Whether this is at most `base` plus that percentage of it. It never is if either is unlimited.
pub fn Value.is_within(self, tolerance: Percent, base: Value) -> Bool {
  :exactly(amount) = self else return false
  :exactly(start) = base else return false
  (i128(amount.units) - start.units) * whole <= i128(start.units) * tolerance.units
}

// The price of a renewal in cents, counting from 0. Each increase is rounded up to a cent.
spec fn renewal_cents(renewals: Renewals, index: Int) -> Int {
  claim result >= renewals.price.units
  claim if is_flat(renewals) { result == renewals.price.units }

  if index <= 0 { return renewals.price.units }
  before = renewal_cents(renewals, index - 1)
  before + (before * renewals.increase_percent.units).ceil_div(10_000)
}

// The cost in cents of the first `count` renewals.
spec fn renewed_cents(renewals: Renewals, count: Int) -> Int {
  claim if count >= 0 { result >= count * renewals.price.units }
  claim if count >= 0 and is_flat(renewals) { result == count * renewals.price.units }

  if count <= 0 { return 0 }
  renewed_cents(renewals, count - 1) + renewal_cents(renewals, count - 1)
}

spec fn is_flat(renewals: Renewals) -> Bool {
  renewals.price == 0 or renewals.increase_percent == 0
}

// What the company has paid in cents, once it has renewed as often as it can, up to `count` times.
spec fn paid_cents(costs: Costs, count: Int) -> Int {
  start = costs.first_term.units + costs.one_off.units
  renewals = costs.renewals else return start
  start + renewed_cents(renewals, min(count, renewals.times else count))
}

// All that can ever be paid, if the payments end.
spec fn total_cents(costs: Costs) -> Int { paid_cents(costs, costs.renewals?.times else 0) }

spec fn is_endless(costs: Costs) -> Bool {
  costs.renewals is some(renewals) and renewals.times is none and renewals.price > 0
}

pub spec fn is_too_large(costs: Costs) -> Bool { total_cents(costs) >= 1 << 63 }

// The value is unlimited just when there's no end to the payments. Otherwise it's all that can ever
// be paid, to the cent.
pub spec fn is_value_of(costs: Costs, value: Value) -> Bool {
  opaque
  match value {
    :exactly(total) => not is_endless(costs) and total.units == total_cents(costs)
    :unlimited => is_endless(costs)
  }
}

// Both have an end, and `costs` come to at most `base` plus that percentage of it.
pub spec fn are_tolerable(costs: Costs, base: Costs, tolerance: Percent) -> Bool {
  not is_endless(costs)
    and not is_endless(base)
    and total_cents(costs) * 10_000 <= total_cents(base) * (10_000 + tolerance.units)
}

pub fn value_of(costs: Costs) -> Value fails TooLarge {
  claim if succeeds { is_value_of(costs, result) }

  // So however long the contract runs, it never costs more than its value.
  claim if succeeds and result is :exactly(total) {
    every count: Size { paid_cents(costs, count) <= total.units }
  }

  // It's refused just when that doesn't fit in a Money.
  claim fails == is_too_large(costs)

  start = add(costs.first_term, costs.one_off)
  renewals = costs.renewals else return :exactly(start)
  if renewals.price == 0 { return :exactly(start) }
  times = renewals.times else return :unlimited
  :exactly(add(start, cost_of_renewing(renewals, times)))
}

fn cost_of_renewing(renewals: Renewals, times: Size) -> Money fails TooLarge {
  require renewals.price > 0
  claim if succeeds { result.units == renewed_cents(renewals, times) }
  claim if fails { renewed_cents(renewals, times) >= 1 << 63 }

  if times == 0 { return 0 }
  if renewals.increase_percent == 0 {
    return Amount.units(renewals.price.units.checked_mul(times) else fail TooLarge {})
  }

  // A rising price soon becomes too large, so this is quick however many renewals there are.
  var price: Money = renewals.price, total: Money = renewals.price
  for index in 1..times {
    invariant price.units == renewal_cents(renewals, index - 1)
    invariant total.units == renewed_cents(renewals, index)

    prove renewed_cents(renewals, index + 1) <= renewed_cents(renewals, times)
    increase = price.mul_div(renewals.increase_percent.units, whole, :ceiling) else fail TooLarge {}
    price = add(price, increase)
    total = add(total, price)
  }

  total
}

fn add(a: Money, b: Money) -> Money fails TooLarge {
  Amount(a).checked_add(b) else fail TooLarge {}
}
