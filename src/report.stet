// Words a decision for the contracts administrator.
import ./approval { Decision }
import ./authority { Signature }
import ./groups { Suggestions }
import ./history { Change }
import ./judging { Finding }
import ./objections { Reason }
import ./policy { Place, Way }
import ./pricing { Value }

pub fn write(decision: Decision) -> Text {
  // The first line is the verdict.
  claim result.starts_with(
    if decision.verdict is :authorized { "authorized\n" } else { "incomplete\n" }
  )

  verdict = if decision.verdict is :authorized { "authorized" } else { "incomplete" }
  value = describe_value(decision.value)
  cause = if decision.value is :unlimited { ", since it renews until it's canceled" } else { "" }
  changes = decision.changes.map(describe_change).join("")

  var sections: List<Text> = ["{verdict}\nValue: {value}{cause}\n{changes}"]
  sections.append(decision.findings.map(describe_finding))
  if not decision.uncounted.is_empty() {
    sections.push(section("Not counted:", decision.uncounted.map(item => {
      "{item.approval.signer} on {item.approval.day}: {explain(item.reason)}"
    })))
  }

  if not judging.is_covered(decision.findings) {
    sections.push("No rule gives anyone authority over this contract.\n")
  } else if decision.verdict is :incomplete(suggestions) {
    sections.push(describe_suggestions(suggestions))
  }

  sections.join("\n")
}

fn section(heading: Str, lines: [Text]) -> Text {
  "{heading}\n" + lines.map(line => "  {line}\n").join("")
}

fn describe_value(value: Value) -> Text {
  match value {
    :exactly(amount) => amount.text().with_commas()
    :unlimited => "unlimited"
  }
}

fn describe_change(change: Change) -> Text {
  "Amended on {change.day} by {change.requester}, from {describe_value(change.replaced)}\n"
}

fn describe_finding(finding: Finding) -> Text {
  Finding { rule, fit } = finding
  met = fit
    else return section("{rule.name}: not met. It needs one of:", rule.any_of.map(describe_way))
  signatures =
    met.signatures.sorted_by(signature => (signature.place, signature.day, signature.signer[..]))
  section("{rule.name}: met", signatures.map(signature => describe_signature(met.way, signature)))
}

fn describe_signature(way: Way, signature: Signature) -> Text {
  Signature { place, signer, day, holder, department } = signature
  who = if holder == signer { "{signer}" } else { "{signer} for {holder}" }
  "{who} as {way.all_of[place].role} ({department}) on {day}"
}

fn describe_way(way: Way) -> Text {
  places = way.all_of.map(describe_place).join(" and ")
  if way.separate_departments { "{places}, from separate departments" } else { places }
}

fn describe_place(place: Place) -> Text {
  who = if place.count == 1 { "{place.role}" } else { "{place.count} x {place.role}" }
  match place.from {
    :anywhere => who
    :department(department) => "{who} in {department}"
    :contract_department => "{who} in the contract's department"
    :requesters_manager => "{who} to whom the requester reports"
    :above_requester => "{who} above the requester"
  }
}

fn explain(reason: Reason) -> Text {
  match reason {
    :requester => "requested the contract"
    :amendment_requester => "requested an amendment"
    :dated_later => "that day hasn't come yet"
    :no_authority => "had no authority over this contract that day"
    :signed_before_amendment(value) =>
      "signed before an amendment, when the value was {describe_value(value)}"
  }
}

fn describe_suggestions(suggestions: Suggestions) -> Text {
  if suggestions.groups.is_empty() { return "No group could complete the approval today.\n" }

  var lines = suggestions.groups.map(group => {
    group
      .map(name => if suggestions.away.has(name) { "{name} (away)" } else { "{name}" })
      .join(" + ")
  })

  if suggestions.has_more { lines.push("(and other groups)") }
  section("Any one of these groups could complete the approval by signing today:", lines)
}
