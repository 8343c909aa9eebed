# Notes

## Rules that must always hold
1. Stable sorting my list by an exact chain gives the list back unchanged.
2. A key that decides no neighboring pair is never in a chain.
3. No chain has more stray neighbors than I allowed, and each stray is reported.
4. I get every chain that fits, followed as far as it goes, and every exact chain that I'd get with no strays allowed. If I name a first key, I get just those that begin with it, with the same evidence and in the same order. If that's more than my limit, which is 10,000 unless I set another or none, I get `TooManyChains` instead.
5. If the chains that I get disagree about where my new item belongs, I'm told that it's ambiguous. But an exact chain that another of them continues never changes the indexes that I'm offered.
6. An item that I insert where I'm told to, and each row that's added carefully, is in order with its neighbors by every chain that I got. So there's no new stray, and a chain that was exact still sorts the new list unchanged.
7. Adding a batch loses, repeats and moves no row: taking the added rows out of the new list gives my old list back, and each new row is either at its reported position or held back.
8. Taking the rows with doubts out of a guessed list gives just the list that adding carefully gives.
9. If my program claims nothing of its own, it's never refused a release because of the package's claims.

## Other rules
### Keys
- Two missing values tie.
- A tuple, a list or a record that holds a NaN is missing as a whole.

### A named first key
- Its name has to be spelled exactly. `NoSuchKey` gives the name, comes whatever the rows are, and follows only `DuplicateKey`. An empty name is a name like any other, and doesn't mean that none is named.
- Its direction and its end still come from the list, and its strays count toward `max_strays`.
- The chains that begin with other keys aren't searched for. They don't count toward `max_chains`, or in a chain's position.
- It doesn't excuse another key's comparator. One that contradicts itself on two neighbors still fails with `ContradictoryKey`.

### Chains
- A key has one direction and one end for missing values, across all the runs of ties that it looks inside.
- However many strays are allowed, a key's strays have to be fewer than half of the pairs that it looks at, counting those that it ties. So 1 3 2 has no chain.
- Each direction and each end that at least one pair supports makes its own chain, if its strays are allowed, even if the other has more support. One that no pair supports makes no chain, as with missing first for 1 2 3 _.
- A stray pair isn't a tie, so later keys don't look at it.
- A list with fewer than two rows, or whose rows all tie, has no chains.
- An exact start is returned once, with the evidence that it has when no strays are allowed, and `sorted` takes it like any other chain. Its shorter starts aren't returned.

### Placing and adding
- Chains with a say disagree even if they differ only among ties. If one puts an item after the rows that it ties with, and another puts it among them, the place is ambiguous.
- A key that decides no pair has no say in placing. If every row is in one club, a player from another club is placed by the other keys alone.
- If strays leave several places equally good for one chain, the answer is ambiguous.
- All of the evidence for a batch is the old list's, and new rows add none.
- A chain that ties two new rows puts them in the order given, so it disputes them with a chain that would swap them.
- An ambiguous row of a batch disputes no other row. A disputed row still does, though it's held back.

### Guessing
- Naming an exact start means the first chain that continues it.
- Of several equally good indexes, the last is taken.
- Rows that share an index go in the order that the guess follows, and its ties in the order given.
- `NoSuchChain` comes even with no new rows. It comes for a negative position too, and for any position if the list is empty or no chain fits.

### Time
- Explaining a million rows, or refusing them for too many chains, takes under ten seconds with the default limit, a few dozen keys and up to 15 strays. The exception is the wide table with many chains that README.md warns of.
- Adding 100,000 rows to a million takes a few seconds at most, either way, with a few chains and up to 15 strays, even if they all go at one index or have many missing values.
