# howsorted
A Stet package that adds new rows to a list that someone else sorted, and leaves the old rows as they are. Give it the list and some named keys. It finds each chain of keys and directions that explains the order, with the evidence for each key. It then puts each new row where those chains agree that it belongs, and tells you where the evidence leaves more than one answer.

Add it to a project with `stet add PATH/TO/THIS/FOLDER local/howsorted`.

```stet
import local/howsorted { SortKey, explain }

data Book { title: Text, shelf: Text, year: Int? }

fn shelf(book: Book) -> Str { book.shelf }
fn year(book: Book) -> Int? { book.year }

fn main() {
  keys = [SortKey.by("shelf", shelf), SortKey.by_optional("year", year)]
  books = [
    Book { title: "Ink", shelf: "art", year: 2020 },
    Book { title: "Clay", shelf: "art", year: 1995 },
    Book { title: "Torts", shelf: "law", year: 2011 },
  ]

  found = explain(books, keys)

  // Prints: shelf ascending, then year descending
  for chain in found.chains { Console.print("{chain}") }

  batch = [
    Book { title: "Oils", shelf: "art", year: 2001 },
    Book { title: "Wills", shelf: "law", year: none },
    Book { title: "Glass", shelf: "art", year: 2008 },
  ]

  // Prints: Ink, Glass, Oils, Clay, Torts
  added = found.add(batch)
  Console.print(added.rows.map(book => book.title).join(", "))

  // Nothing shows where a book with no year goes, so this prints: Wills was held back
  for at, entry in added.report {
    if entry.position is none { Console.print("{batch[at].title} was held back") }
  }
}
```

demo/main.stet is a longer program, which shows the evidence, a batch that's added both ways, an ambiguous place and a stray.

## Adding a batch
`found.add(new_rows)` returns an `Addition`, with the new list in `rows`, and a `report`. It changes nothing that you pass in, and moves no old row, not even a stray. The report has an `Entry` for each new row, in the order given. Its `position` is where the row is in the new list, or none if it was held back. Its `doubt` is none, or one of these.
- `:unexplained`, if no chain fits.
- `:ambiguous(candidates)`, if the row has several possible indexes. They're what `place` gives for it alone (see One new row).
- `:disputed(index)`, if it and another new row both belong at that index of the old list, and the evidence doesn't settle which goes first. Either the chains with a say disagree, or it depends on a direction or an end that one leaves open. A chain that ties the two puts them in the order given. Both rows are disputed.

`add` is careful: **it holds back each row that has a doubt,** so look at the report. Every other row goes at the index that it gets alone, and those that share one go in the order that the chains agree on. All of the evidence is the old list's, and new rows add none. An empty list takes them all in the order given, with no doubts, unless you name a first key (see below).

### Guessing
`found.add_guessing(new_rows, chain = none)` holds nothing back. **A guess may be wrong.** It reports the same doubts as `add`, so check the rows that have one.
- It follows one chain: the first, or the one at position `chain`. Naming an exact start means the first chain that continues it.
- An open direction is taken as ascending, and an open end as missing last. Of several equally good indexes, the last is taken.
- Rows that share an index go in that chain's order, and its ties in the order given.
- If no chain fits, the rows go at the end, in the order given. The exception is an empty list with a first key named.
- Naming a position that has no chain fails with `NoSuchChain`, even with no new rows.

### Adding more later
**Keep the list as it arrived, and add all of your new rows so far to it as one batch,** with the same `Explanation`.

Don't explain a list that you've added to. It can't show which rows were yours, so they count as evidence, and that can silence real doubts.
- A guess can rule out the real chain. In (1,10) (2,20) (3,30), the row (4,5) is ambiguous. Guess (0,25) in and explain again, and only the first key fits, so (4,5) goes last with no doubt. As one batch, both rows are ambiguous.
- Even after `add`, or after inserting rows by `place`, the order that tied rows were given in can look like another key's.

## Keys
| Call | Makes a key from |
|-|-|
| `SortKey.by(name, value_of)` | A value that has `<`. A NaN counts as missing. |
| `SortKey.by_optional(name, value_of)` | An optional value, where none is missing too. |
| `SortKey.new(name, before, is_missing)` | Your own comparator, which is never given a missing value. `is_missing` can be left out. |

The functions are named ones, or calls with a `_` such as `cell(_, 3)`, and not closures. As in any sort, a comparator has to be a consistent order, like `<`. One that's seen to put each of two rows before the other fails with `ContradictoryKey`, though no call compares every two rows. Two keys with one name fail with `DuplicateKey`.

## Chains
`explain(rows, keys, max_strays = 0, max_chains = 10_000, first_key = none)` returns an `Explanation`. Its `chains` are all those that fit, each followed until no key can continue it, along with any exact starts (see below). The best is first: the one that decides the most pairs of neighbors, then has the fewest strays, then the fewest keys.

Each of a chain's `steps` is one key. Its evidence is about the pairs of neighbors that the earlier keys left tied.

| Field | Meaning |
|-|-|
| `name`, `key` | The key's name, and its position in `keys`. |
| `direction` | `:ascending` or `:descending`, or none if the list doesn't show it. |
| `missing` | Whether missing values come `:first` or `:last`, or none if the list doesn't show it. |
| `decided` | How many pairs the key puts in the order that they're in. It's never 0. |
| `strays` | The pairs where it goes backward. Pair n is rows n and n + 1. |
| `ties` | How many pairs it leaves tied. |

`max_strays` is how many strays a chain may have over all of its keys. `chain.is_exact()` says that it has none. Allow no more than you expect, since each one lets more chains fit, and makes more places ambiguous. A key with two values changes just once, so a single stray can let it fit in both directions.

Allowing strays never takes away an exact chain. If a key with strays continues one, as an unrelated key may by chance, you get both the longer chain and that *exact start*. The longer one decides more pairs, so it comes first. For a chain that moves none of the rows, use `found.chains.first_where(chain => chain.is_exact())`. Exact starts count toward `max_chains`.

Keys that rise together, such as running totals, can fit in any order, so n of them may make n! chains. Finding more than `max_chains`, which is 10,000 unless you give it, fails with `TooManyChains`. You get none of the chains then, since those that were left out might disagree with the rest. Catch it, and do one of these:
- Name the key that the list is sorted by first, as `first_key` (see below). Only its chains count, and the other keys still break its ties.
- Pass fewer keys. Of those that rise together, keep the one that the list is likeliest to be sorted by.
- Allow fewer strays.
- Give a larger `max_chains`, or `max_chains: none` for no limit. Do that only for a table that you know: ten keys that rise together make 3,628,800 chains, which take 3.6 GB.

### Naming the first key
If you know which key the list is sorted by first, give its name. Other keys that happen to rise with it then start no chains of their own, so they cause doubts only among its ties.

```stet
found = explain(books, keys, first_key: "shelf")
```

- You get just the chains that begin with that key, with the evidence and in the order that they have if you name none. Its direction and its end for missing values still come from the list, and its strays count toward `max_strays`.
- If it goes backward too often, or decides no pair because every row ties on it, there are no chains, even if another key would fit. That isn't an error.
- Placing, adding and guessing use only those chains, and positions count among them. Only they count toward `max_chains`, and the others aren't searched for.
- An empty list has no chains, and shows no direction and no end for the key. So if any two new rows don't tie on it, every new row is `:disputed(0)`, and `add` holds them all back. A guess puts them in the key's ascending order, with missing values last and ties in the order given. If they all tie, they're added in the order given, with no doubts. One row's place is still 0.
- A name that no key has, spelled exactly, fails with `NoSuchKey`, which gives the `name`, whatever the rows are. Only `DuplicateKey` comes before it.

## One new row
`found.place(item)` returns one of these. An item goes after the rows that it ties with.
- `:at(index)`, if every chain with a say would insert it there.
- `:ambiguous(candidates)`, with each possible `index` and the positions of the `chains` that allow it. One chain can allow several, as when the item has a missing value and the list shows no end for those.
- `:unexplained`, if no chain fits.

Every chain has a say except an exact start, which offers no index and is named by no candidate. A longer chain only chooses among the rows that its exact start ties the item with, so the two don't disagree.

## Sorting
`found.sorted(chain, rows)` is a stable sort of any rows by one chain. Unlike `add`, it moves strays, and doesn't say where other chains disagree. It fails with `Unsettled` if it needs a `direction` or a `missing` that's none. To choose one yourself, set it in a copy of the chain.

## Speed
A million rows with ten keys and one chain take about 0.4 s to explain. With thousands of chains, or too many, they usually take a second or less.

**A wide table with many chains can still be slow.** Pairs of neighbors that no key tells apart are read as one. If more than about five keys have nothing to do with the order, there are many kinds of pair, and they're all read again for each set of keys that starts a chain. A million orders with twelve keys that rise together are refused in 0.1 s, in 1 s with ten unrelated keys as well, and in 20 s with twenty. Thirteen nested periods, such as year, quarter and month, make 4,096 chains with different sets of keys, which take 0.1 s alone and two minutes with ten unrelated keys. Leave out the keys that the list can't be sorted by.

`place` makes a binary search for each chain, and one more for each of its strays. Adding 100,000 rows to a million, with three chains and 15 strays, takes about 0.5 s either way, even if they all go at one index. So does adding rows that have 15 missing values, with one chain. It takes up to 2 s if the list is 16 sorted runs that all overlap.

**A batch's time, and the size of its report, grow with the number of chains,** since each chain places each row, and an ambiguous row lists the chains that allow each index. With 5,040 chains, 10,000 ambiguous rows take about 4 s and up to 1 GB.

**Far more than 15 strays can also be slow, if many keys leave a direction or an end open.** The strays break the list into sorted runs, and each open choice that a new row needs in two or more of them can double that row's time. With 15 strays there can be eight such choices, and 100,000 rows then take up to 3 s for each chain.

## What's proved
These limits apply throughout.
- Stet proves generic code one type at a time, so **the proofs are for sample types, and not for yours.** The rows are Ints or the demo's players, depending on the rule, and the keys are integers, text and floats. To have a rule proved for your own types, claim it on a function of yours that calls the package. For a rule about keys, or one marked †, Stet then has to prove that your keys' functions can't panic, and nor can any other function of their type that your program stores. A program that claims nothing of its own can be released whatever its keys are.
- It isn't proved that no call panics, or how long a call takes.
- A rule marked † needs each comparator to be a consistent order, like `<`.

**Keys**
- `by` and `by_optional` compare your values with `<`, take none and NaN as missing, and are consistent.

**Chains**
- Any stable sort by an exact chain gives your list back unchanged, and needs no choice that the chain leaves open.†
- Every key in a chain decides at least one pair of neighbors, and its evidence is true.
- A chain goes backward at just the strays that it lists, and has no more than `max_strays` of them.
- You get every chain that fits and that no key can continue, every exact start, and nothing else. (NOTES.md says when a key with strays fits.) The best is first, and none comes twice.
- Allowing strays doesn't change which exact chains you get, or their evidence.
- Naming a first key gives just the chains that begin with it, with the evidence that they have if you name none.
- You never get more than `max_chains`. `TooManyChains` comes only if there are more than that, and gives the limit.
- `explain` fails with `DuplicateKey` just when two keys share a name. Otherwise, it fails with `NoSuchKey` just when no key has the name that you gave as `first_key`, and gives that name.
- `explain` ends, and never fails with `ContradictoryKey`.†

**A batch**
- Whether you add carefully or guess, no row is lost, repeated or moved. Each new row is at its reported position or held back, and taking the added rows out gives the old list back.
- `add` holds back just the rows that have a doubt, and a guess holds back none.
- A row is `:unexplained` or `:ambiguous` just when `place` says so, with the same candidates. A `:disputed` row has the index that `place` gives it. Which rows are disputed is only tested, so it isn't proved that `add` takes every row that it should.
- `add` makes no new stray: each row that it adds is in order with both of its neighbors by every chain, whichever way an open direction or end is taken. Any stable sort by a chain that was exact gives the new list back.†
- A guess has the same doubts as `add`, and taking out the rows that have one gives just the list that `add` gives. Where it puts those rows is only tested.
- A guess fails with `NoSuchChain` just when you name a position that has no chain.

**One new row**
- Every chain has a say, except the exact starts.
- `place` offers just the indexes that those chains allow, and each candidate names just the chains that allow it.† A chain allows an index if no other leaves fewer rows on the wrong side of the item, for some way of taking its open directions and ends.
- The answer is `:at` if that makes one index, and `:ambiguous` if it makes more.† It's `:unexplained` just when the list has rows and no chain fits, and `:at(0)` if the list is empty.
- At an `:at` index, no chain has the item out of order with either neighbor, not even an exact start.
- `place` ends, and never fails.†

**Sorting**
- `sorted` never loses or repeats a row. That it puts them in the chain's order, and keeps ties as they were, is only tested.

## What's only tested
These are tested by examples, and against a plain model (tests/model.tests) on generated tables of up to 80 rows and six keys of every kind.
- Which rows of a batch are disputed, and that `add` puts each other row at the index that it gets alone, with ties in the order given.
- That a list which is sorted by the first key that you named, even an empty one, still is after `add`.
- Which chain a guess follows, and where it puts the rows that have a doubt.
- That adding a batch doesn't fail if the comparators are consistent.
- The order that `sorted` gives, that it's stable, and that it fails with `Unsettled` just when the order depends on an open choice. Stability is also tested on 6,000 rows.
- That chains of equal rank are in the order of your keys, and that naming a first key doesn't change their order.

That the order a table was really sorted in is among the chains, once a few rows have been moved, is tested on generated tables whose keys have two or three values. The default for `max_chains` is tested with 10,000 chains and with 10,001. That `explain`, `place`, `sorted` and both ways of adding report a comparator that contradicts itself, and how chains are printed, are tested by examples alone. test/timing.sh runs the programs in bench/, which check the answers and the times for a million rows: with a batch of 100,000, a first key named, thousands of chains, or many missing values. That a program can be released whatever its keys are is tested by test/release.sh, on keys that may panic or never end. It also releases one that claims a rule for its own rows.

That a chain given to `sorted` names the explanation's keys is checked on every call, and it panics if not. That your own comparator is transitive isn't checked. If it isn't, as with `<` on floats that may be NaN, a list that's out of order can get an exact chain, so give `SortKey.new` an `is_missing` for those.
