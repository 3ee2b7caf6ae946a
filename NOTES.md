# Notes

## Open questions about the spec
None.

## Rules that must always hold
1. A contract is authorized only if the table covers it and every rule that applies has all of its places filled. If the signers can be arranged to do that, it is authorized.
2. One person never fills two places in a joint approval, by their own hand, as a stand-in or through one.
3. Nobody who requested the contract, or an amendment up to today's, counts as an approver: in person, as a stand-in or through one.
4. An approval counts only for the authority that its signer had on the day they signed.
5. A contract is never valued at less than today's version can cost with all of its renewals.
6. Every suggested group really completes the approval of today's version. If anybody could complete it, a group is suggested.
7. An approval never counts toward a rule for more than the value signed plus that rule's tolerance, however many amendments there are.
8. Who's away never changes the verdict, which rules are met, or which approvals count.
9. A period away that doesn't include today changes nothing in the answer.
10. A rule that lists categories or departments never applies outside them.
11. The library can read any records that it writes.
12. Nobody who's away is suggested unless they're needed, or without being marked.
13. No time is saved by guessing: every verdict is exact, no suggested group has anyone to spare, and a list that doesn't say it's cut short is whole.

"Today" is the day of the decision. The version on a day is the last amendment dated on or before it, or else the original, and an approval is for the version on its own day.

## Other rules
- Roles don't rank: a director fills a manager's place only if their post lists both roles, or the rule has a way for each.
- A stand-in borrows a person's own roles, department and position in the reporting line, and not what that person has borrowed in turn. Both have to hold a post that day, and the absent person keeps their own authority.
- The requester's reporting line is that of whoever requested the version that was signed, on the day of the approval. It stops at the first person who has no post that day, who may be the requester.
- An approval isn't tied to a role or an order. Someone may sign more than once, and any one of their approvals may be used.
- An approval that's dated after the day of the decision is listed as not counted, and isn't an error.
- Each increase in a renewal's price is rounded up to a cent. A value above 2^63 - 1 cents is refused, in any version.
- Groups are listed smaller first, and then by name.
- Names have to match exactly. A person, department or category that the company doesn't list is refused, and so are two in one list that differ only in capitals, in the kind or number of spaces, in invisible characters or in forms of a letter, such as ligatures. A role that nobody holds is just vacant.
- A loop in the reporting lines on any day is refused, and so is standing in for oneself.

### Amendments
- Today's value picks the rules, and is held against stand-ins' limits. So a cut in price can bring a stand-in's earlier approval within their limit, and an approval can count toward a rule that didn't apply when it was given.
- A tolerance is measured from the value signed to today's, exactly and without rounding. Small rises add up, and versions in between don't matter. If either value is unlimited, an approval of an earlier version doesn't count.
- An amendment that's dated after today has no effect yet, and doesn't bar its requester. It's still refused if its requester isn't listed, its value is too large, or its day isn't after that of the amendment before it.
- An approval that could fill no place of any rule gets the first reason that fits: its signer requested the contract; they requested an amendment; its day hasn't come; it would fill no place even if earlier approvals always stood; it was signed before an amendment.

### Being away
- Only `away` says who's away, and having a stand-in doesn't. The stand-in of someone who's away may be suggested, unless they're away too and aren't needed.
- Groups that are left out for having someone who's away and isn't needed count toward neither `--groups` nor "(and other groups)".
- A period needs both `from` and `until`, and includes both days. Periods may overlap, and one that ends before it starts is refused, whatever day is decided for.

### Decided by the owner
- The day of signing is the date of each approval. One that was good when it was given stays good after the signer leaves, and a later promotion doesn't mend one that wasn't.
- One person may count toward two rules, since each rule is a joint approval of its own. To demand two people, put both places in one rule.
- If no rule covers a contract, nobody has authority, so it's incomplete and no group is suggested.
- A stand-in counts for the department of the person they stand in for. So two people from Sales meet "separate departments" if one of them signs for a manager in Finance.
- A contract that renews until it's canceled is worth more than any limit, unless its renewals are free.
- The search favors small groups, but a list that's cut short may leave out a smaller one than it shows. A higher `--groups` finds it.
- Names that only look alike are two people, such as O'Neil with a straight and a curly apostrophe.
- The table that's supplied judges every approval, even one that was given under an earlier table.
- An approval doesn't record the value that its signer saw, and dates are taken as true. So an amendment that's backdated to an approval's day, or before it, gets that approval, as README.md warns.
