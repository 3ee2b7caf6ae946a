// The table that says which combinations of people may approve which commitments.
import json { Json }
import ./contract { Contract }
import ./names { Name }
import ./pricing { Money, Percent, Value }

// The two lists are doubly optional so that a null, which is how some programs write an empty list,
// is refused and isn't taken for a field that was left out.
pub data Rule is Json {
  name: Name,
  categories: Names?? = none,   // If it's left out, the rule is for every category.
  departments: Names?? = none,  // If it's left out, the rule is for every department.
  over: Money? = none,
  up_to: Money? = none,
  is_extra: Bool = false,  // An extra rule, such as a legal review, is never enough by itself.
  tolerance_percent: Percent = 0,  // how far an amendment may raise the value that was signed
  any_of: Ways,
}
  where has_room_between(over, up_to), "`over` must be less than `up_to`",
    categories is not some(none), "`categories` can't be null",
    departments is not some(none), "`departments` can't be null"

pub type Names = List<Name> where it.size > 0, "can't be empty"

pub type Ways = List<Way> where it.size > 0, "can't be empty"

// One way to meet a rule: a joint approval, in which every place has to be filled.
pub data Way is Json { all_of: Places, separate_departments: Bool = false }

pub fn Way.is_joint(self) -> Bool { @all_of.size > 1 or @all_of.any(place => place.count > 1) }

// A way with no places would authorize a contract that nobody had signed.
pub type Places = List<Place> where it.size > 0, "can't be empty"

// A place for each of `count` people who hold a role.
pub data Place is Json { role: Name, count: Headcount = 1, from: Scope = :anywhere }

pub type Headcount = Int where it >= 1

pub type Scope =
  | anywhere
  | department(Name)
  | contract_department
  | requesters_manager
  | above_requester  // anywhere in the requester's reporting line

fn has_room_between(over: Money?, up_to: Money?) -> Bool {
  low = over else return true
  high = up_to else return true
  low < high
}

pub fn Rule.applies_to(self, contract: Contract, value: Value) -> Bool {
  claim result == applies(self, contract, value)

  (@categories is not some(some(categories)) or categories.has(contract.category))
    and (@departments is not some(some(departments)) or departments.has(contract.department))
    and (@over is not some(low) or value.exceeds(low))
    and (@up_to is not some(high) or not value.exceeds(high))
}

pub spec fn applies(rule: Rule, contract: Contract, value: Value) -> Bool {
  if leaves_out(rule.categories, contract.category) { return false }
  if leaves_out(rule.departments, contract.department) { return false }
  :exactly(amount) = value else return rule.up_to is none
  if rule.over is some(low) and amount <= low { return false }
  amount <= (rule.up_to else amount)
}

// The field is there, and the name isn't in it.
spec fn leaves_out(field: Names??, name: Name) -> Bool {
  field is some(given) and not (given is some(listed) and listed.has(name))
}
