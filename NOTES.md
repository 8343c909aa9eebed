# Notes

## Open questions about the spec
- **Should a direction with less support have a say in where an item belongs?** In 2 1 1 1 2 2 2 1, descending has one stray and ascending has two, and neighbors alone can't say which is real. So we return each that the allowance covers, and the place is ambiguous. Keeping only the better one would give fewer ambiguous answers, and some wrong ones.
- **Should a chain fit on even less evidence?** We leave out a key whose strays are half of its pairs or more, as in 1 3 2, and a direction or an end that no pair supports, such as missing first for 1 2 3 _. If the list was really sorted that way, its chain isn't offered. Offering those would make more places ambiguous, even in a list with no strays.
- **Should `max_chains` have a default?** Today there's none, since any number would refuse some valid table. But ten keys that rise together make 3,628,800 chains and take 3.6 GB, and each further key multiplies that.
- **Should a key that decides no pair make a place ambiguous?** If every row is in one club, then club is in no chain, and a player from another club is placed by the other keys alone. We take "never included" to cover placing too.
- **Should an exact chain also be returned by itself when a key with strays continues it?** Today it's only there as the start of the longer chain, so allowing strays can leave a sorted list with no exact chain. Returning both would make most places ambiguous whenever a stray is in a later key.
- **Is a tie a disagreement?** Each chain puts an item after the rows that it ties with. If another chain puts it among those rows, we call that ambiguous, though one place would suit both.

## Rules that must always hold
1. Stable sorting my list by an exact chain gives the list back unchanged.
2. A key that decides no neighboring pair is never in a chain.
3. No chain has more stray neighbors than I allowed, and each stray is reported.
4. I get every chain that fits, each followed as far as it goes.
5. If the fitting chains disagree about where my new item belongs, I'm told that it's ambiguous.
6. Adding an item where I'm told to never puts it out of order with its neighbors.

## Other rules
- A key has one direction and one end for missing values, across all the runs of ties that it looks inside.
- Two missing values tie.
- A tuple, a list or a record that holds a NaN is missing as a whole.
- However many strays are allowed, a key's strays have to be fewer than half of the pairs that it looks at, counting those that it ties.
- Each direction, and each end, that at least one pair supports makes its own chain, if its strays are allowed.
- A stray pair isn't a tie, so later keys don't look at it.
- Chains that rank equally are in the order of the caller's keys.
- Every fitting chain has a say in where an item belongs, whatever its rank.
- If strays leave several places equally good for one chain, the answer is ambiguous.
- A list with fewer than two rows, or whose rows all tie, has no chains. An item's place in it is `:unexplained`, except that in an empty list it's 0.
