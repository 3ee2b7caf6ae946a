# Notes

## Open questions about the spec
- **Which day is "the day of signing"?** Here it's the date of each approval. One that was good when it was given stays good after the signer leaves, and a later promotion doesn't mend one that wasn't. The other reading, one day for the whole contract, would void the first.
- **May one person count toward two rules?** Here yes: each rule is a joint approval of its own. To demand two people, put both places in one rule.
- **What if no rule covers a contract?** Here nobody has authority, so it's incomplete and no group is suggested.
- **Whose department does a stand-in count for?** Here it's that of the person they stand in for. So two people from Sales meet "separate departments" if one of them signs for a manager in Finance.
- **What is a contract worth if it renews until it's canceled?** Here more than any limit.
- **Must a list that's cut short show the smallest group?** Here no. If three reviews each take one of six specialists, or the CEO and CFO together, it lists ten trios and not the pair. A higher `--groups` finds it. Always finding the smallest would make some searches much slower.
- **Are names that only look alike one name?** Here no: O'Neil with a straight and a curly apostrophe are two people, and so are Rae and Rae with a Cyrillic "a". If the company lists both, one can approve the other's contract. Staff numbers in place of names would rule that out.
- **Does an approval outlive a change to the table or the contract?** Here yes. Only posts and stand-ins have dates, so an earlier approval is judged by the table and the costs that are supplied now. The caller has to drop the approvals of a contract that's been amended.

## Rules that must always hold
1. A contract is authorized only if the table covers it and every rule that applies has all of its places filled. If the signers can be arranged to do that, it is authorized.
2. One person never fills two places in a joint approval, by their own hand, as a stand-in or through one.
3. The requester never counts as an approver, by their own hand, as a stand-in or through one.
4. An approval counts only for the authority that its signer had on the day they signed.
5. A contract is never valued at less than it can cost with all of its renewals.
6. Every suggested group really completes the approval. If anybody could complete it, a group is suggested.

## Other rules
- Roles don't rank: a director fills a manager's place only if their post lists both roles, or the rule has a way for each.
- A stand-in borrows a person's own roles, department and position in the reporting line, and not what that person has borrowed in turn. Both have to hold a post that day, and the absent person keeps their own authority.
- The requester's reporting line is the one on the day of each approval. It stops at the first person who has no post that day, who may be the requester.
- An approval isn't tied to a role or an order. Someone may sign more than once, and any one of their approvals may be used.
- An approval that's dated after the day of the decision is listed as not counted, and isn't an error.
- Each increase in a renewal's price is rounded up to a cent. A value above 2^63 - 1 cents is refused.
- Groups are listed smaller first, and then by name. The search favors small groups, but a list that's cut short may leave out a smaller one than it shows.
- Names have to match exactly. A person, department or category that the company doesn't list is refused, and so are two in one list that differ only in capitals, in the kind or number of spaces, in invisible characters or in forms of a letter, such as ligatures. A role that nobody holds is just vacant.
- A loop in the reporting lines on any day is refused, and so is standing in for oneself.
