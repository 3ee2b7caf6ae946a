// A contract as it stands on the day of the decision, and the amendments that brought it there.
import time { Date }
import ./contract { Contract, costs_on, has_requested, is_in_order, requester_on }
import ./names { Name }
import ./policy { Rule }
import ./pricing { TooLarge, Value, are_tolerable, is_value_of }

// An amendment that has taken effect, with the value of the version before it.
pub data Change { day: Date, requester: Name, replaced: Value }

pub type History {
  pub readonly contract: read Contract,
  pub readonly today: Date,
  pub readonly value: Value,           // of today's version
  pub readonly changes: List<Change>,  // oldest first
  requesters: Set<Name>,
}
  claim is_in_order(@contract)
  claim is_value_of(costs_on(@contract, @today), @value)
  claim lists_changes(@contract, @today, @changes)
  claim every person: Name {
    @requesters.has(person) == has_requested(@contract, @today, person)
  }

pub fn History.new(contract: Contract, today: Date) -> History fails TooLarge {
  proved require is_in_order(contract)
  claim fails == has_too_large_version(contract)
  claim if succeeds { result.contract == contract and result.today == today }

  var value = pricing.value_of(contract.costs), changes = List<Change>()
  for amendment in contract.amendments {
    // A later amendment is valued too, so that it's refused now if it's too large.
    amended = pricing.value_of(amendment.costs)
    if amendment.day > today { continue }
    changes.push(Change { day: amendment.day, requester: amendment.requester, replaced: value })
    value = amended
  }

  var requesters = Set.of(changes.map(change => change.requester))
  requesters.add(contract.requester)
  History { contract, today, value, changes, requesters }
}

// Whoever requested any version up to today's can't approve, even by an approval from before that.
pub fn History.is_barred(self, person: Name) -> Bool {
  claim result == has_requested(@contract, @today, person)

  @requesters.has(person)
}

// Returns who requested the version that an approval of that day is for.
pub fn History.requester_at(self, day: Date) -> Str {
  claim result == requester_on(@contract, day)

  count = @contract.amendments.partition_point(amendment => amendment.day <= day)
  if count == 0 { @contract.requester } else { @contract.amendments[count - 1].requester }
}

// Returns the value that was signed by an approval of that day, which is today at the latest.
pub fn History.value_at(self, day: Date) -> Value {
  claim if day <= @today { is_value_of(costs_on(@contract, day), result) }

  next = @changes.get(@changes.partition_point(change => change.day <= day))
  next?.replaced else @value
}

// Whether an approval of that day is still good for the rule, as far as the costs go.
pub fn History.lets_stand(self, rule: Rule, day: Date) -> Bool {
  claim result == stands(@contract, @today, rule, day)

  if @changes.last() is not some(latest) or latest.day <= day { return true }
  @value.is_within(rule.tolerance_percent, @value_at(day))
}

pub spec fn stands(contract: Contract, today: Date, rule: Rule, day: Date) -> Bool {
  opaque
  not is_amended_since(contract, today, day)
    or are_tolerable(costs_on(contract, today), costs_on(contract, day), rule.tolerance_percent)
}

spec fn is_amended_since(contract: Contract, today: Date, day: Date) -> Bool {
  any amendment in contract.amendments { day < amendment.day <= today }
}

pub spec fn has_too_large_version(contract: Contract) -> Bool {
  pricing.is_too_large(contract.costs)
    or any amendment in contract.amendments { pricing.is_too_large(amendment.costs) }
}

// There's a change for each amendment up to today's, in order, with the value that it replaced.
pub spec fn lists_changes(contract: Contract, today: Date, changes: [Change]) -> Bool {
  amendments = contract.amendments
  changes.size <= amendments.size
    and (every at, amendment in amendments { (amendment.day <= today) == (at < changes.size) })
    and every at, change in changes {
      before = if at == 0 { contract.costs } else { amendments[at - 1].costs }
      change.day == amendments[at].day
        and change.requester == amendments[at].requester
        and is_value_of(before, change.replaced)
    }
}
