// Works out which chains of keys and directions explain the order that a list is already in.

pub module

part survey, guess

import ./batch { Slot, weave }
import ./batch_spec {
  are_in_order, are_only_places, are_placed, doubted_positions, has_slot, have_distinct_rows,
  is_ahead, is_doubt_for, is_order_of, keeps_every_row, makes_no_stray, only_adds_disputes,
  sure_slots, sure_slots_follow, without,
}
import ./chain as chains { Way, find_continuations, has_a_say, is_before, is_exact_start }
import ./finding/fit_spec { fit_explains_rows }
import ./finding/ranking_spec { is_best_first }
import ./finding/search { Search, has_no_repeats }
import ./guide { Guide }
import ./guide_spec
import ./order_spec { are_consistent, explains, has_no_strays, reproduces, run_is_reproduced }
import ./placing/placement { agree, allowed_indexes }
import ./placing/placement_spec {
  are_places_for, are_rivals, can_search, is_only_place, might_put, offers, suits_neighbors,
}
import ./sort_key

pub type SortKey<Row> = sort_key.SortKey<Row>
pub type ContradictoryKey = sort_key.ContradictoryKey
pub type Chain = chains.Chain
pub type Step = chains.Step
pub type Direction = chains.Direction
pub type End = chains.End
pub type Unsettled = chains.Unsettled
pub type Placement = placement.Placement
pub type Candidate = placement.Candidate
pub type TooManyChains = search.TooManyChains
pub type Addition<Row> = batch.Addition<Row>
pub type Entry = batch.Entry
pub type Doubt = batch.Doubt
pub type NoSuchChain = batch.NoSuchChain

// Two keys have the same name, so a reader couldn't tell which one a chain means.
pub data DuplicateKey { name: Text }

DuplicateKey is Shown {
  fn text(self) -> Text { "two keys are named \"{@name}\"" }
}

// The name that was given for the first key isn't the name of any key.
pub data NoSuchKey { name: Text }

NoSuchKey is Shown {
  fn text(self) -> Text { "no key is named \"{@name}\"" }
}

// The chains that fit a list. It borrows the list and the keys that it's about.
pub type Explanation<Row> {
  rows: [Row],
  keys: [SortKey<Row>],
  // The best is first. There are none if no key explains the order.
  pub readonly chains: List<Chain>,
  // For each chain that's an exact start, the position of the first one that continues it. It's
  // none for the others, which are those that have a say.
  continued_by: List<Size?>,
  // The position in `keys` of the one that was named as the first.
  first_key_position: Size?,
} where continued_by.size == chains.size
  claim every at in 0..@chains.size {
    (@continued_by[at] is none) == has_a_say(@chains[at], @chains)
  }
  claim every chain in @chains { explains(chain.steps, @keys, @rows) }
  // Any stable sort by an exact chain gives the list back.
  claim every chain in @chains {
    if are_consistent(@keys) and has_no_strays(chain.steps) {
      reproduces(chain.steps, @keys, @rows)
    }
  }

// Finds every chain of `keys` that fits the order of `rows`, and follows each as far as it goes.
// A chain may go backward at up to `max_strays` pairs of neighbors, over all of its keys. The
// exact chains that fit with no strays allowed are returned too, even if such a chain continues
// them.
//
// Keys that rise together, such as running totals, can fit in any order, so n of them may make n!
// chains. Finding more than `max_chains` fails early. For no limit, pass none.
//
// If `first_key` is the name of one of the keys, only the chains that begin with that key fit.
pub fn explain<Row>(
  rows: [Row],
  keys: [SortKey<Row>],
  max_strays: Size = 0,
  max_chains: Size? = 10_000,
  first_key: Str? = none,
) -> Explanation<Row> fails DuplicateKey | NoSuchKey | ContradictoryKey | TooManyChains {
  from rows, keys  // The result doesn't borrow `first_key`.

  claim if succeeds {
    identical(result.rows, rows) and identical(result.keys, keys)
  }

  // So the claims about `whole` cover every call that succeeds.
  claim if succeeds {
    Search.of(rows, keys, max_strays, max_chains, first_key) succeeds
  }

  // The chains are exactly those that fit, within the allowance, and can't be continued, or are
  // exact and can't be continued without a stray.
  claim if succeeds and Search.of(rows, keys, max_strays, max_chains, first_key) returns whole {
    every chain: Chain { result.chains.has(chain) == whole.is_answer(chain.steps) }
  }

  // Keeping the exact starts changes no place: the chains that have a say are just those that can't
  // be continued at all.
  claim if succeeds and Search.of(rows, keys, max_strays, max_chains, first_key) returns whole {
    every chain: Chain {
      (result.chains.has(chain) and has_a_say(chain, result.chains))
        == whole.is_finished(chain.steps)
    }
  }

  claim if succeeds {
    every chain in result.chains { chain.steps.sum(step => step.strays.size) <= max_strays }
  }

  claim if succeeds {
    is_best_first(result.chains) and has_no_repeats(result.chains)
  }

  claim if succeeds and first_key is some(name) {
    every chain in result.chains {
      chain.steps.size > 0 and keys[chain.steps[0].key].name == name
    }
  }

  claim if succeeds and max_chains is some(limit) { result.chains.size <= limit }

  // A table is only refused if it really has more chains than the caller's limit.
  claim if fails TooManyChains(refusal)
      and Search.of(rows, keys, max_strays, max_chains, first_key) returns whole {
    max_chains == refusal.max_chains and whole.has_more_answers_than(refusal.max_chains)
  }

  claim if max_chains is none { never fails TooManyChains }
  claim if are_consistent(keys) { never fails ContradictoryKey }
  claim if have_distinct_names(keys) { never fails DuplicateKey } else { fails DuplicateKey }
  claim if have_distinct_names(keys)
      and first_key is some(name)
      and not keys.any(key => key.name == name) {
    fails NoSuchKey(unknown) and unknown.name == name
  } else {
    never fails NoSuchKey
  }

  claim terminates

  var names = Set<Text>()
  for done, key in keys {
    invariant every name: Text {
      names.has(name) == any at in 0..done { keys[at].name == name }
    }

    if names.has(key.name) { fail DuplicateKey { name: key.name } }
    names.add(key.name)
  }

  if first_key is some(name) and not names.has(name) { fail NoSuchKey { name } }

  finder = Search.of(rows, keys, max_strays, max_chains, first_key)
  found = finder.find_chains()
  prove every chain in found { explains(chain.steps, keys, rows) } by {
    fit_explains_rows(chain.steps, finder.columns, keys, rows)
  }

  prove every chain in found {
    if are_consistent(keys) and has_no_strays(chain.steps) { reproduces(chain.steps, keys, rows) }
  } by {
    run_is_reproduced(chain.steps, keys, rows)
  }

  prove every chain in found { has_a_say(chain, found) == finder.is_finished(chain.steps) } by {
    search.finished_chains_have_a_say(finder, found, chain)
  }

  continued_by = find_continuations(found)
  first_key_position = keys.find_where(key => first_key == key.name)
  Explanation { rows, keys, chains: found, continued_by, first_key_position }
}

spec fn have_distinct_names<Row>(keys: [SortKey<Row>]) -> Bool {
  every at in 0..keys.size {
    every earlier in 0..at { keys[earlier].name != keys[at].name }
  }
}

// Says where a new item belongs in the list.
pub fn Explanation.place(self, item: Row) -> Placement fails ContradictoryKey {
  // The places that are offered are exactly those where some chain with a say might put the item.
  // So if two of those disagree, the answer can't be `:at`.
  claim if succeeds and are_consistent(@keys) and @rows.size > 0 {
    every index: Size {
      offers(result, index) == any chain in @chains {
        has_a_say(chain, @chains) and might_put(chain, @keys, @rows, item, index)
      }
    }
  }

  claim if succeeds and result is :ambiguous(candidates) { are_rivals(candidates) }
  claim if succeeds and are_consistent(@keys) and result is :ambiguous(candidates) {
    every candidate in candidates {
      every at: Size {
        candidate.chains.has(at)
          == (at < @chains.size
            and has_a_say(@chains[at], @chains)
            and might_put(@chains[at], @keys, @rows, item, candidate.index))
      }
    }
  }

  // Adding the item where you're told to leaves it in order with its neighbors, by every chain.
  claim if succeeds and result is :at(index) {
    index <= @rows.size
      and every chain in @chains { suits_neighbors(chain.steps, @keys, @rows, item, index) }
  }

  claim if succeeds {
    (result is :unexplained) == (@chains.size == 0 and @rows.size > 0)
  }

  claim if @rows.size == 0 { succeeds and result == :at(0) }
  claim if are_consistent(@keys) { succeeds }
  claim terminates

  if @rows.is_empty() { return :at(0) }
  var indexes_by_chain = List<List<Size>>()
  for done, chain in @chains {
    invariant indexes_by_chain.size == done and every at in 0..done {
      if @continued_by[at] is not none {
        indexes_by_chain[at].size == 0
      } else {
        are_places_for(indexes_by_chain[at], @chains[at], @keys, @rows, item)
      }
    }

    // A longer chain puts the item among the rows that its exact start ties it with, so the two
    // don't disagree.
    indexes_by_chain.push(
      if @continued_by[done] is none { allowed_indexes(chain, @keys, @rows, item) } else { [] }
    )
  }

  prove every chain in @chains {
    if are_consistent(@keys) { can_search(chain.steps, @keys, @rows) }
  }

  answer = agree(indexes_by_chain)
  prove every at in 0..@chains.size {
    if @continued_by[at] is none {
      indexes_by_chain[at].size > 0
        and offers(answer, indexes_by_chain[at][0])
        and suits_neighbors(@chains[at].steps, @keys, @rows, item, indexes_by_chain[at][0])
    }
  }

  proof if answer is :at(index) {
    prove every chain in @chains {
      every longer in @chains {
        if is_exact_start(chain.steps, longer.steps) {
          suits_neighbors(chain.steps, @keys, @rows, item, index)
        }
      }
    } by {
      placement_spec.start_suits_neighbors(chain.steps, longer.steps, @keys, @rows, item, index)
    }
  }

  answer
}

// Returns a new list with the new rows among the old ones, which aren't moved. Each new row that
// has a doubt is held back.
pub fn Explanation.add<Row: Copy>(self, new_rows: [Row]) -> Addition<Row> fails ContradictoryKey {
  claim if succeeds { keeps_every_row(result, @rows, new_rows) }
  claim if succeeds {
    every entry in result.report { (entry.position is none) == (entry.doubt is not none) }
  }

  claim if succeeds {
    every row in 0..new_rows.size {
      if @place(new_rows[row]) returns alone { is_doubt_for(result.report[row].doubt, alone) }
    }
  }

  claim if succeeds and are_consistent(@keys) {
    every chain in @chains { makes_no_stray(result, chain.steps, @keys) }
  }

  survey = @survey(new_rows)
  added = weave(@rows, new_rows, survey.slots, survey.doubts)
  prove every chain in @chains {
    every longer in @chains {
      if are_consistent(@keys)
          and has_a_say(longer, @chains)
          and chain.steps.is_prefix_of(longer.steps) {
        makes_no_stray(added, chain.steps, @keys)
      }
    }
  } by {
    batch_spec.sure_slots_make_no_stray(
      added, chain.steps, longer, @keys, @rows, new_rows, survey.slots,
    )
  }

  // That covers the exact starts too, since a chain that continues one has a say.
  prove every chain in @chains {
    every longer in @chains {
      if is_exact_start(chain.steps, longer.steps) { has_a_say(longer, @chains) }
    }
  }

  added
}

// Like `add`, with the same doubts, but it holds nothing back, so a row that has a doubt may be in
// the wrong place. It follows the chain at position `chain`, or else the first.
pub fn Explanation.add_guessing<Row: Copy>(
  self,
  new_rows: [Row],
  chain: Int? = none,
) -> Addition<Row> fails ContradictoryKey | NoSuchChain {
  claim if succeeds {
    keeps_every_row(result, @rows, new_rows)
      and every entry in result.report { entry.position is not none }
  }

  // A guess has the same doubts, and only differs from the careful list by the rows that have one.
  claim if succeeds and @add(new_rows) returns careful {
    (every row in 0..new_rows.size { result.report[row].doubt == careful.report[row].doubt })
      and identical(without(result.rows, doubted_positions(result.report)), careful.rows)
  }

  claim if chain is some(position) and not 0 <= position < @chains.size {
    fails NoSuchChain
  } else {
    never fails NoSuchChain
  }

  followed = @guide_to_follow(chain)
  survey = @survey(new_rows)
  slots = survey.guess(followed, @keys, @rows, new_rows)
  guessed = weave(@rows, new_rows, slots, survey.doubts)
  proof batch_spec.taking_out_doubts(guessed, @rows, new_rows, slots, survey.doubts)
  guessed
}

// Returns any rows, stably sorted by one of the chains. It doesn't guess at a direction or an end
// that the chain leaves open. To choose one, set it in a copy of the chain.
pub fn Explanation.sorted<Row: Copy>(self, chain: Chain, rows: [Row]) -> List<Row>
    fails ContradictoryKey | Unsettled {
  require chain.steps.all(step => step.key < @keys.size and @keys[step.key].name == step.name)

  // No row is lost or repeated, whatever the keys do. Their order is only tested, since the prover
  // can't follow `sort_with` when its comparison can fail.
  claim if succeeds { is_permutation(result, rows) }

  var in_order = copy rows
  in_order.sort_with((a, b) => is_before(chain, @keys, a, b))
  in_order
}
