// A small table for each step of `outlook`, which the steps before it don't settle.
import ./names { Name }
import ./samples { signature }

fn is_short(needed: [Int], candidates: [Signature], gates: [Gate]) -> Bool {
  flow(needed, candidates, indexes_of(candidates), gates) is :short(_)
}

test "proxies don't hide that a vote is a signer short" {
  candidates = [signature(0, "ann", "ann"), signature(0, "ann", "cy"), signature(0, "bob", "dee")]
  expect too_few_signers([3], signers_by_place(1, candidates)) is not none
}

test "a proxy for someone who has also signed is left out once the first flow clashes" {
  candidates = [
    signature(0, "ann", "bob"),
    signature(0, "bob", "cy"),
    signature(0, "cy", "cy"),
    signature(0, "bob", "bob"),
  ]
  first = first_flow([2], candidates, substitutes_in_person(candidates, false), false)
  expect not first.is_final(candidates, false)
  expect outlook([2], candidates, false).is_final(candidates, false)
}

// Three directors and a manager. Ann covers for the heads of two departments that have managers.
const rota: List<Int> = [3, 1]

fn with_ann(others: [Signature]) -> List<Signature> {
  departments: List<Name> = ["sales", "legal"]
  others + departments.flat_map(department => [
    signature(0, "ann", "head of {department}", department),
    signature(1, "manager in {department}", "manager in {department}", department),
  ])
}

fn bob_and_cy_as_managers() -> List<Signature> {
  [signature(1, "bob", "bob", "north"), signature(1, "cy", "cy", "south")]
}

test "a rota whose other directors share a department is short by signer" {
  others = [
    signature(0, "bob", "bob", "board"),
    signature(0, "cy", "cy", "board"),
    signature(1, "dee", "dee", "north"),
  ]
  candidates = with_ann(others)
  expect not is_short(rota, candidates, each(by_department, by_holder))
  expect is_short(rota, candidates, by_signer)
  expect outlook(rota, candidates, true) is :short(_)
}

test "a rota in which two managers cover for one director is short by holder" {
  covers = [signature(0, "bob", "dora", "board"), signature(0, "cy", "dora", "board")]
  candidates = with_ann(covers + bob_and_cy_as_managers())
  expect not is_short(rota, candidates, each(by_department, by_signer))
  expect is_short(rota, candidates, by_holder)
  expect outlook(rota, candidates, true) is :short(_)
}

test "a rota in which two managers cover for one department is only short in part" {
  covers = [signature(0, "bob", "dora", "board"), signature(0, "cy", "dan", "board")]
  candidates = with_ann(covers + bob_and_cy_as_managers())
  expect not is_short(rota, candidates, each(by_department, by_signer, by_holder))
  expect outlook(rota, candidates, true) is :short(_)
}
