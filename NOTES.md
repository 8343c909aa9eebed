# Notes

## Open questions about the spec
None.

## Rules that must always hold
1. Stable sorting my list by an exact chain gives the list back unchanged.
2. A key that decides no neighboring pair is never in a chain.
3. No chain has more stray neighbors than I allowed, and each stray is reported.
4. Unless I set another limit or none, I get all of the chains if there are 10,000 or fewer, and `TooManyChains` if there are more. They're every chain that fits, followed as far as it goes, and the exact ones of rule 7. If I name a first key, only the chains that begin with it fit, here and in rule 5.
5. If the fitting chains disagree about where my new item belongs, I'm told that it's ambiguous.
6. Adding an item where I'm told to leaves it in order with its neighbors, by every returned chain.
7. Every exact chain that I'd get with no strays allowed, I also get with any allowance, if I name the same first key or none both times.
8. An exact chain that another returned chain continues never changes the indexes that `place` offers.
9. Adding a batch loses, repeats and moves no row: taking the added rows out of the new list gives my old list back, and each new row is either at its reported position or held back.
10. Adding carefully never makes a new stray, by any returned chain, so a chain that was exact still sorts the new list unchanged.
11. Taking the rows with doubts out of a guessed list gives just the list that adding carefully gives.
12. If I name a first key, I get just the chains that begin with it: each one that I'd get without naming it, with the same evidence and in the same order.
13. Naming a first key is up to me. If I name none, any key may come first.
14. If my program claims nothing of its own, it's never refused a release because of the package's claims.

## Other rules
- A key has one direction and one end for missing values, across all the runs of ties that it looks inside.
- Two missing values tie.
- A tuple, a list or a record that holds a NaN is missing as a whole.
- However many strays are allowed, a key's strays have to be fewer than half of the pairs that it looks at, counting those that it ties. So 1 3 2 has no chain.
- Each direction, and each end, that at least one pair supports makes its own chain, if its strays are allowed. It has its say in placing, even if the other has more support.
- A direction or an end that no pair supports makes no chain, as with missing first for 1 2 3 _.
- A stray pair isn't a tie, so later keys don't look at it.
- An exact chain that only a key with strays can continue is returned once, with the evidence that it has when no strays are allowed. Its shorter starts aren't returned.
- That chain is ranked like any other, so it comes after the chains that continue it. It counts toward `max_chains`, and `sorted` takes it.
- Chains that rank equally are in the order of the caller's keys.
- An exact chain that another returned chain continues offers no index, and no candidate names it. Every other chain has a say in where an item belongs, whatever its rank.
- Apart from those exact starts, chains that differ only among ties disagree. If one puts an item after the rows that it ties with, and another puts it among them, the place is ambiguous.
- A key that decides no pair has no say in placing. If every row is in one club, a player from another club is placed by the other keys alone.
- If strays leave several places equally good for one chain, the answer is ambiguous.
- A list with fewer than two rows, or whose rows all tie, has no chains. An item's place in it is `:unexplained`, except that in an empty list it's 0.
- An ambiguous row of a batch disputes no other row. A disputed row still does, though it's held back.
- A guess fails with `NoSuchChain` for a negative position too, and for any position if the list is empty or no chain fits.
- Explaining a million rows, or refusing them for too many chains, takes under ten seconds with the default limit, a few dozen keys and up to 15 strays. The exception is a table that has both many chains and more than about five keys that are unrelated to its order, which can take minutes.
- Adding 100,000 rows to a million takes a few seconds at most, either way, with a few chains and up to 15 strays, even if they all go at one index or have many missing values. With far more strays, each open direction or end that a new row needs in several of the sorted runs between them can double its time.
- A batch's time, and the size of its report, grow with the number of chains.
- An empty name for the first key is a name like any other, and doesn't mean that none is named.
- Naming a first key doesn't excuse another key's comparator. One that contradicts itself on two neighbors still fails with `ContradictoryKey`.
