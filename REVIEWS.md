# Reviews

## 2027-01-09, at e5cc757
I found no wrong answer and no lost row. I found two bugs, and both are about time.

### What I tried
All of it was through a caller in a separate project, and the times are from optimized builds. A `_` is a missing value.
- About 32,000 tables, most of them sorted in a known order and then with up to three rows moved, against a model that I wrote from the rules. They had many ties, missing values, allowances from 0 to 100, and a first key or none. The chains, their evidence and order, `add`, guesses by each of the first six chains, and `sorted` all matched.
- NaN, -0 and infinities, alone and in tuples, records and lists; the extreme Ints; empty and accented names for the first key; a limit of 0 chains; a huge allowance; and a comparator that goes in a circle. Each did as README.md says, and its example runs.
- A million rows, changing the keys, the allowance or the batch. The times that README.md gives for ten keys and one chain held, and 100,000 new rows took 2 s even with 1,000 rows moved.

### Bugs
**1. `explain` takes minutes on a large table that has many chains, even just to refuse it.**
- Input: the million orders and twelve keys of bench/first_key.stet, with the plain call `explain(rows, keys)`.
- Right answer: `TooManyChains`, in seconds. README.md tells the caller to catch it and try again with a first key, and the comment on `explain` says that it "fails early". Every 500th row of that table is refused in 0.5 s, and the whole table is explained in 0.1 s with the first key named.
- What it did: failed with `TooManyChains` after **320 s**. Every tenth row took 29 s.
- Naming the first key doesn't always avoid it. Take a million rows, where row i has department i / 50,000, number i, and five rare flags: flag k, from 0 to 4, is 1 only in rows 100,007 + 10,000k and 600,007 + 10,000k. With `first_key` the department and `max_strays: 10`, `explain` took **129 s** to return 6,331 chains. A table of that shape with 1,000 rows gives as many in 0.1 s. The million take 0.3 s with three strays allowed.

**2. With one chain and 14 strays, adding rows that have many missing values can take minutes.** This table was built for the purpose, and a user is far less likely to meet it.
- Input: sixteen `by_optional` keys, k0 to k15. For each j from 1 to 15, the list has three rows and then 66,664 more. In the three, k0 is 0, the keys between k0 and kj are missing, kj is 0, 1, 2, and each later key is 0, 1, 0. In the rest, k0 is 1 and all else is missing. With `first_key: "k0"` and `max_strays: 14` there's one chain. Add 1,000 copies of the row whose k0 is 0 and whose other values are all missing.
- Right answer: well under a second. NOTES.md says that adding 100,000 rows to a million takes a few seconds at most, with a few chains and up to 15 strays.
- What it did: `add` took **83 s** for the 1,000 rows, and `add_guessing` 82 s, so 100,000 would take over two hours. With five rows in place of each 66,664, the list has 120 rows, and adding 100 still takes 5 s. Adding 100 with no missing value takes under 1 ms.

### For the owner to decide
Each of these follows README.md or NOTES.md, but could hurt a user. The keys are x and y.
1. **A named first key that every row ties on explains nothing.** With (1,10) (1,20) (1,30) and x named, `add` holds back (1,15), and a guess puts it last. With no key named, y would place it. So "it's by department" fails on a list from one department.
2. **An empty list ignores the named first key.** With x named, adding (2,1) (3,1) (1,1) leaves them in that order with no doubts, and the new list then has no chain.
3. **A key that's left out of the chains raises no doubt.** With (1,10) (1,20) (1,30) and no key named, (2,15) goes between the first two rows. With (1,10) (1,20) (2,40) (2,30) (3,5), x named and one stray allowed, y has too little evidence to fit, so (1,5) is at 2, after (1,20). Earlier tickets chose both rules.
4. **A comparator that isn't transitive can give a wrong answer with no warning.** With `SortKey.new` and a plain `<`, the floats 1 5 NaN 2 3 have an exact chain, and 4 is added at the end with no doubt. `SortKey.by` isn't affected.
5. **The limit on chains doesn't keep a batch cheap.** With 1,000 rows and seven keys that rise together (5,040 chains), adding 10,000 mostly ambiguous rows took 7 s each way, and 890 MB for the two reports.

## 2027-01-09, at bb941d0
I found no wrong answer and no lost row. I found one new bug: with some ordinary keys, a program that imports the package can't be released. The code hasn't changed since the review above, and I didn't run its two bugs again.

### What I tried
All of it was through callers in separate projects, made by `stet new DIR tool` and `stet add`.
- `stet release` of callers with different rows and keys, and a caller's own claims about `add`, which were proved for README.md's books.
- Rows that are lists of cells, borrowed text and Maps. Keys that are Decimals, Durations, u64s, i128s, F32s, arrays, Boxes, Frozens and text beyond ASCII, with a NaN where one can go. Each answer was right.
- 300 batches of 33 to 70,000 rows with many ties and missing values, added three in a row to lists with a known order. Each new list was the stable sort by that order, and so were a guess and `sorted`. Reversing the list or the keys gave the chain that it should, and eight tasks that shared an explanation got the answers that they get one at a time.
- Far more strays and keys than is usual. With 250,000 strays and as many equally good indexes, one `place` took 2 s. 3,000 rows with 3,000 flags were refused in 12 s.

### Bugs
**1. A program can't be released if it has an ordinary key, such as a row's nth cell, a product or a name in lower case.**
- Input: this as src/main.stet, and then `stet release`. It has no claim and no `must` line, and README.md suggests a key like `cell(_, 3)`.
  ```stet
  import local/howsorted { SortKey, explain }

  fn cell(row: List<Text>, at: Int) -> Str { row[at] }

  fn main() {
    rows: List<List<Text>> = [["a", "1"], ["b", "0"]]
    keys = [SortKey.by("name", cell(_, 0))]
    found = explain(rows, keys)
    Console.print("{found.add(rows).rows}")
  }
  ```
- Right answer: a release. SPEC.md asks for a package that other programs import, and README.md says that a key has to be proved not to panic only if you claim a rule of your own. A program that sorts by `row[at]`, `price * count` and `unicode.lower` with `sorted_by`, without the package, is released in under a second.
- What it did: after 37 s, **"The release wasn't built"**, and "8 claims aren't proved", all of them in the package's own files. `stet check` passes, and `stet run` and `stet build` give the right list, so a user may only find out when they ship.
- With rows of `data Line { name: Text, price: Int, count: Int }`, each of these is refused too:
  - The key `line.price * line.count`, even if the program only calls `explain`. So is `line.price.checked_mul(line.count) else panic("overflow")`, with `add`.
  - The key `unicode.lower(line.name)` or `unicode.name_key(line.name)`. Here the message only points to fit.stet, and names nothing in the caller's code but its type of row.
  - The plain key `line.price`, if the program keeps that product as a `fn(Line) -> Int` in a record of its own, and **never gives it to the package**.
- These are released: README.md's example, `by_optional` with `row.get(at)` or `checked_mul`, keys that call `lower_ascii`, `to_float` or `Date.parse`, and a lowered name that's kept in the row.

### For the owner to decide
Each of these follows README.md or NOTES.md, but could hurt a user. The keys are x and y.
1. **One batch's guess silences the next batch's doubts.** With (1,10) (2,20) (3,30), `add` holds back (4,5). Guess (0,25) into the list first and explain it again, as README.md says to, and y no longer fits. (4,5) then goes last with no doubt, which is wrong if the sender sorts by y.
2. **The order that new rows arrived in becomes evidence.** With (1,10) (2,5) (3,7), adding (4,1) (4,2) (4,0) leaves them in that order. Adding the first two, explaining again and adding (4,0) puts it before them, with no doubt, by a key that the sender never showed.
3. **Allowing a stray just in case can move a row, with no doubt either way.** With (1,10) (1,20) (1,30) (1,15) (2,5) (2,8) and x named, (1,12) is added at 4, but at 1 if one stray is allowed. If the list is really by x alone, a key that fits by chance has placed it. An earlier ticket chose this rule.
