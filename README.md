# howsorted
This Stet package adds new rows to a list that someone else sorted, and leaves the old rows as they are. You give it the list and some named keys. It works out which keys explain the order, and puts each new row where that order says it belongs. If the list leaves more than one answer, it tells you.

## Try it
Make a project, and add this folder to it.

```sh
stet new shelves tool empty
cd shelves
stet add PATH/TO/THIS/FOLDER local/howsorted
```

Save this as src/main.stet, and run it with `stet run`.

```stet
import local/howsorted { SortKey, explain }

data Book { title: Text, shelf: Text, year: Int? }

fn shelf(book: Book) -> Str { book.shelf }
fn year(book: Book) -> Int? { book.year }

fn main() {
  keys = [SortKey.by("shelf", shelf), SortKey.by_optional("year", year)]
  books = [
    Book { title: "Ink", shelf: "art", year: 2020 },
    Book { title: "Clay", shelf: "art", year: 1995 },
    Book { title: "Torts", shelf: "law", year: 2011 },
  ]

  found = explain(books, keys)
  for chain in found.chains { Console.print("{chain}") }

  batch = [
    Book { title: "Oils", shelf: "art", year: 2001 },
    Book { title: "Wills", shelf: "law", year: none },
    Book { title: "Glass", shelf: "art", year: 2008 },
  ]

  added = found.add(batch)
  Console.print(added.rows.map(book => book.title).join(", "))
  for at, entry in added.report {
    if entry.position is none { Console.print("{batch[at].title} was held back") }
  }
}
```

It prints the order that it found and the new list. One book is held back, since nothing shows where a book with no year goes.

```text
shelf ascending, then year descending
Ink, Glass, Oils, Clay, Torts
Wills was held back
```

For a longer example, run `stet run demo/main.stet` in this folder.

## Terms
- A **chain** is an order that fits the list, such as "shelf ascending, then year descending". Each key breaks the ties of those before it. Several chains may fit one list.
- A key **decides** a pair of neighboring rows if the earlier keys tie them, and it puts them in the order that they're in.
- Each key has a **direction**, and an **end** of the list where its missing values go. Either one is **open** if the list doesn't show it, as with the end for years above.
- A **stray** is a pair of neighbors where a chain goes backward. A chain with no strays is **exact**.
- An **exact start** is an exact chain that another continues, by a key that has strays. The longer chain only chooses among its ties, so it speaks for both. Every chain except an exact start **has a say** in where a row belongs.

## Making keys
| Call | Makes a key from |
|-|-|
| `SortKey.by(name, value_of)` | A value that has `<`. A NaN counts as missing. |
| `SortKey.by_optional(name, value_of)` | An optional value, where none is missing too. |
| `SortKey.new(name, before, is_missing)` | Your own comparator, which is never given a missing value. `is_missing` can be left out. |

Pass named functions, or calls with a `_` such as `cell(_, 3)`, and not closures. Two keys with one name fail with `DuplicateKey`.

**Your own comparator has to be a consistent order, like `<`.** If a call sees it put each of two rows before the other, it fails with `ContradictoryKey`, but no call compares every two rows. Nothing checks that it's transitive. If it isn't, as with `<` on floats that may be NaN, a list that's out of order can get an exact chain, so give it an `is_missing` for those.

## Explaining a list
`explain(rows, keys, max_strays = 0, max_chains = 10_000, first_key = none)` returns an `Explanation`. Its `chains` are all those that fit, each followed until no key can continue it, and any exact starts. The best is first: the one that decides the most pairs, then has the fewest strays, then the fewest keys.

Each of a chain's `steps` is one key, with its evidence about the pairs that the earlier keys left tied.

| Field | Meaning |
|-|-|
| `name`, `key` | The key's name, and its position in `keys`. |
| `direction` | `:ascending`, `:descending`, or none if it's open. |
| `missing` | The end for missing values: `:first`, `:last`, or none if it's open. |
| `decided`, `ties` | How many pairs it decides, and how many it leaves tied. |
| `strays` | The pairs where it goes backward. Pair n is rows n and n + 1. |

**`max_strays`** is how many strays a chain may have over all of its keys. Allow no more than you expect. Each one lets more chains fit by chance, which makes more places ambiguous, and can even change where a row goes. A key with two values can fit in both directions with a single stray. The best chain may have strays, so use `chain.is_exact()` to find one that has none.

**`first_key`** names the key that you know the list is sorted by first. You then get just the chains that begin with it, and the other keys only break its ties. If it goes backward too often, or every row ties on it, there are no chains, even if another key would fit. A name that no key has fails with `NoSuchKey`.

**`max_chains`** limits the chains, counting exact starts. Keys that rise together, such as running totals, fit in any order, so n of them may make n! chains. If there are too many, `explain` fails with `TooManyChains`, and you get none. Name a first key, pass fewer keys or allow fewer strays. You can also raise the limit, or pass none for no limit, but ten keys that rise together make 3,628,800 chains, which take 3.6 GB.

## Placing one row
`found.place(item)` says where to insert an item, which goes after any rows that it ties with. It returns one of these.
- `:at(index)` means that every chain with a say puts it there. In an empty list, that's 0.
- `:ambiguous(candidates)` gives each possible `index`, and the positions of the `chains` that allow it. One chain can allow several, because of a stray or an open direction or end.
- `:unexplained` means that no chain fits.

## Adding a batch
`found.add(new_rows)` returns an `Addition`, with the new list in `rows`, and a `report`. It moves no old row, not even a stray. The report has an `Entry` for each new row, in the order given. Its `position` is where the row is in the new list, or none if it was held back. Its `doubt` is none, or one of these.
- `:unexplained` and `:ambiguous(candidates)` are what `place` says of that row alone.
- `:disputed(index)` means that it and another new row both belong at that index of the old list, and either might go first. The chains disagree about that, or it depends on an open direction or end.

**`add` holds back each row that has a doubt,** so look at the report. Every other row goes at the index that it gets alone. Those that share an index go in the order that the chains agree on, with ties in the order given.

An empty list takes the rows in the order given, unless you name a first key. It shows no direction for that key, so if any two new rows don't tie on it, they're all `:disputed(0)`.

### Guessing
`found.add_guessing(new_rows, chain = none)` holds nothing back. **A guess may be wrong,** so check the rows that have a doubt, which are the same as for `add`.

It follows the first chain, or the one at position `chain`, and fails with `NoSuchChain` if that position has none. It takes an open direction as ascending, and an open end as missing last. In an empty list it follows the named key in that way, if there is one. Otherwise, if no chain fits, the rows go at the end in the order given.

### Adding more later
**Keep the list as it arrived, and add all of your new rows so far to it as one batch,** with the same `Explanation`.

Don't explain a list that you've added to, since your rows then count as evidence, and can silence real doubts. In (1,10) (2,20) (3,30), the row (4,5) is ambiguous. If you guess (0,25) in and explain again, only the first key fits, so (4,5) goes last with no doubt. Even without a guess, the order that tied rows were given in can look like another key's.

## Sorting
`found.sorted(chain, rows)` is a stable sort of any rows by one chain. Unlike `add`, it moves strays, and doesn't say where other chains disagree. It fails with `Unsettled` if it needs a direction or an end that's open. To choose one yourself, set it in a copy of the chain. It checks on every call that the chain names this explanation's keys, and panics if not.

## Speed
Most work is fast. Explaining a million rows usually takes a second or less, even with thousands of chains. Adding 100,000 rows to them takes two seconds or so at most, with a few chains and up to 15 strays. Three things are slow.
- **A wide table with many chains can take minutes to explain,** if more than about five of its keys have nothing to do with the order. Leave out the keys that the list can't be sorted by.
- **A batch's time, and the size of its report, grow with the number of chains.** With 5,000 chains, 10,000 ambiguous rows take several seconds and up to 1 GB. Name a first key, or pass fewer keys.
- **Far more than 15 strays can make placing slow, if many directions or ends are open.** The strays break the list into sorted runs, and each open one that a row needs in several runs can double that row's time. Allow fewer strays.

## What's proved
Stet proves generic code one type at a time, so **the proofs are for sample rows and keys, and not for yours.** To have a rule proved for your own types, claim it on a function of yours that calls the package. For a rule about keys, or one marked †, Stet then has to prove that your keys' functions can't panic, and nor can any other function of their type that your program stores.

A rule marked † needs consistent comparators. It isn't proved that no call panics, or how long a call takes.

**Keys and chains**
- `by` and `by_optional` compare values with `<`, take none and NaN as missing, and are consistent.
- Any stable sort by an exact chain gives your list back unchanged, and needs nothing that's open.†
- Every key in a chain decides at least one pair, and its evidence is true. A chain goes backward at just the strays that it lists, and has at most `max_strays`.
- You get every chain that fits and that no key can continue, every exact start, and nothing else. (NOTES.md says when a key with strays fits.) The best is first, and none comes twice.
- Allowing strays doesn't change which exact chains you get. Naming a first key gives just the chains that begin with it. Neither changes their evidence.
- You never get more than `max_chains`. `TooManyChains` comes only if there are more than that.
- `explain` fails with `DuplicateKey` just when two keys share a name, and otherwise with `NoSuchKey` just when no key has the name in `first_key`.
- `explain` ends, and never fails with `ContradictoryKey`.†

**Placing**
- `place` offers just the indexes that the chains with a say allow, and each candidate names just those that allow it.† A chain allows an index if no other leaves fewer rows on the wrong side of the item, for some way of taking its open directions and ends.
- The answer is `:at` for one index, and `:ambiguous` for more.† It's `:unexplained` just when the list has rows and no chain fits, and `:at(0)` if it's empty.
- At an `:at` index, no chain has the item out of order with either neighbor.
- `place` ends, and never fails.†

**Adding and sorting**
- Adding or guessing loses, repeats and moves no row. Each new row is at its reported position or held back, and taking the added rows out gives the old list back.
- `add` holds back just the rows that have a doubt, and a guess holds back none.
- A row is `:unexplained` or `:ambiguous` just when `place` says so, with the same candidates. A `:disputed` row has the index that `place` gives it.
- `add` makes no new stray, by any chain, whichever way an open direction or end is taken. Any stable sort by a chain that was exact gives the new list back.†
- A guess has the same doubts as `add`, and taking out the rows that have one gives the list that `add` gives. It fails with `NoSuchChain` just when you name a position that has no chain.
- `sorted` never loses or repeats a row.

## What's only tested
These are tested by examples, and against a plain model on generated tables of up to 80 rows and six keys.
- The right rows are disputed. So it isn't proved that `add` takes every row that it should.
- `add` puts each other row at the index that it gets alone, with ties in the order given.
- A list that's sorted by the named first key, even an empty one, still is after `add`.
- A guess follows the right chain, and puts the rows that have a doubt where that chain does.
- Adding a batch doesn't fail if the comparators are consistent.
- `sorted` is stable, gives the chain's order, and fails with `Unsettled` just when that depends on something open.
- Chains of equal rank are in the order of your keys, whether or not you name a first key.

Other tests check the default for `max_chains`, how chains are printed, that a contradictory comparator is reported, and that a table's real order is still found once a few rows have been moved. Scripts check the times for a million rows. They also test that **a program which claims nothing of its own can be released whatever its keys are,** even if those may panic or never end.

## Working on the package
Run `stet prove --thorough`, and then `stet test --thorough --scripts`. NOTES.md has the rules that must always hold, and the finer points that this page leaves out. AGENTS.md says where things are.
