# Notes

## Open questions about the spec
None.

## Rules that must always hold
1. A contract is authorized just when the table covers it, and its signers can be arranged to meet every rule that applies. A rule never applies outside the categories or departments that it lists.
2. One person never fills two places in a joint approval, by their own hand, as a stand-in or through one.
3. Nobody who requested the contract, or an amendment up to today's, counts as an approver: in person, as a stand-in or through one.
4. An approval counts only for the authority that its signer had on the day they signed, though a stand-in's limit is held against today's value.
5. A contract is never valued at less than today's version can cost with all of its renewals.
6. An approval never counts toward a rule for more than the value signed plus that rule's tolerance, however many amendments there are.
7. Every suggested group really completes the approval and has nobody to spare, and anyone in it who's away is needed and is marked. If anybody could complete the approval, a group is suggested, and a list that doesn't say it's cut short is whole.
8. Being away changes only the suggestions, and only on the days that the person is away.
9. The library can read any records that it writes.

## Other rules
- Roles don't rank: a director fills a manager's place only if their post lists both roles, or the rule has a way for each.
- A stand-in borrows a person's own roles, department and position in the reporting line, and not what that person has borrowed in turn. Both have to hold a post that day, and the absent person keeps their own authority.
- The requester's reporting line is that of whoever requested the version that was signed, on the day of the approval. If the requester has no post that day, nobody is above them.
- An approval isn't tied to a role or an order. Someone may sign more than once, and any one of their approvals may be used.
- An approval that's dated after today is listed as not counted, and isn't an error.
- An approval that could fill no place of any rule gets the first reason that applies: its signer requested the contract; they requested an amendment; its day hasn't come; it would fill no place even if earlier approvals always stood; it was signed before an amendment.
- Today's value picks the rules, so an approval can count toward a rule that didn't apply when it was given.
- A tolerance is measured exactly, without rounding. Small rises add up, and versions in between don't matter.
- An amendment that's dated after today has no effect yet, but is checked like any other.
- Each increase in a renewal's price is rounded up to a cent. A value above 2^63 - 1 cents is refused, in any version.
- Groups are listed smaller first, and then by name.
- Names have to match exactly. A person, department or category that the company doesn't list is refused, and so are two in one list that differ only in capitals, in the kind or number of spaces, in invisible characters or in forms of a letter, such as ligatures.
- A loop in the reporting lines on any day is refused, and so is standing in for oneself.

### Decided by the owner
- An approval that was good when it was given stays good after the signer leaves, and a later promotion doesn't mend one that wasn't.
- One person may count toward two rules, since each rule is a joint approval of its own. To demand two people, put both places in one way.
- A stand-in counts for the department of the person they stand in for. So two people from Sales meet "separate departments" if one of them signs for a manager in Finance.
- The table that's supplied judges every approval, even one that was given under an earlier table.
