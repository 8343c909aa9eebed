// Groups the pairs of neighbors that no key tells apart, so that the search can look at one pair of
// each group. A table whose keys rise together has few groups, however many rows it has.

import ../chain { Direction, End, judge }
import ../sort_key { Relation }
import ./columns { Column }
import ./fit_spec { backward_pairs, pairs_with }

// The pairs that some keys leave tied. The search reads their groups, which it borrows from a
// `PairsByRelations`, and its claims read the plain list.
pub data TiedPairs { groups: List<[Size]>, pairs: ProofOnly<List<Int>> }

// The groups have each of the pairs once, and the column says one thing about a whole group.
pub spec fn TiedPairs.suits(self, column: Column) -> Bool {
  opaque

  claim if result {
    every pair in @pairs { 0 <= pair < column.relations.size }
  }

  proof permutation_all(@pairs, joined(@groups), pair => 0 <= pair < column.relations.size)

  is_permutation(joined(@groups), @pairs)
    and @pairs.strictly_sorted((a, b) => a < b)
    and every group in @groups { has_one_relation(group, column) }
}

spec fn joined(groups: [[Size]]) -> [Int] { groups.flat_map(group => group) }

spec fn has_one_relation(group: [Size], column: Column) -> Bool {
  group.size > 0 and every pair in group {
    pair < column.relations.size and column.relations.get(pair) == column.relations.get(group[0])
  }
}

// Every pair of the list, grouped by what all of the keys say about it.
pub type PairsByRelations = Map<List<Relation>, List<Size>>

// Returns the pairs that have each list of relations, with one relation for each column.
internal fn group_pairs(columns: [Column], pair_count: Size) -> PairsByRelations {
  proved require every column in columns { column.relations.size == pair_count }
  claim is_permutation(result.values().flat_map(group => group), range_list(0, pair_count))
  claim every column in columns {
    every _, group in result { has_one_relation(group, column) }
  }

  var groups = PairsByRelations()
  for pair in 0..pair_count {
    invariant every other: Size {
      groups.values().sum(group => group.count_of(other)) == if other < pair { 1 } else { 0 }
    }

    invariant every relations, group in groups {
      group.size > 0 and every other in group { are_relations_of(relations, other, columns) }
    }

    relations = columns.map(column => column.relations[pair])
    prove are_relations_of(relations, pair, columns)
    groups.get_or_insert(relations, []).push(pair)
  }

  prove every pair: Size {
    groups.values().flat_map(group => group).count_of(pair)
      == range_list(0, pair_count).count_of(pair)
  } by {
    counts_add_up(groups.values(), pair)
    range_has_each_once(pair_count, pair)
  }

  groups
}

spec fn are_relations_of(relations: [Relation], pair: Int, columns: [Column]) -> Bool {
  relations.size == columns.size
    and every key in 0..columns.size { columns[key].relations.get(pair) == relations[key] }
}

// Before any key is used, every pair is tied.
internal fn TiedPairs.of(groups: PairsByRelations, pair_count: Size) -> TiedPairs {
  proved require is_permutation(groups.values().flat_map(group => group), range_list(0, pair_count))
  claim result.pairs == range_list(0, pair_count)
  claim every column: Column {
    if (every _, group in groups { has_one_relation(group, column) }) { result.suits(column) }
  }

  TiedPairs {
    groups: groups.map((_, group) => group[..]),
    pairs: proof_only(range_list(0, pair_count)),
  }
}

// Keeps just the pairs that the column ties.
internal fn TiedPairs.keep_ties(edit self, column: Column) {
  proved require @suits(column)
  claim @pairs == pairs_with(column, (old self).pairs, :tie)
  claim every other: Column {
    if (old self).suits(other) { @suits(other) }
  }

  proof first_pairs_stand_for_all(self, column, relation => relation == :tie)
  @groups.retain(group => column.relations[group[0]] == :tie)
  @pairs = proof_only(pairs_with(column, @pairs, :tie))
}

internal fn TiedPairs.strays(
  self,
  column: Column,
  direction: Direction?,
  missing: End?,
) -> List<Size> {
  proved require @suits(column)
  claim result == backward_pairs(column, @pairs, direction, missing)

  proof first_pairs_stand_for_all(
    self,
    column,
    relation => judge(relation, direction, missing) == :after,
  )
  backward =
    @groups.filter(group => judge(column.relations[group[0]], direction, missing) == :after)
  strays = backward.flat_map(group => copy group).sorted()
  proof permutation_sorted(
    strays,
    backward_pairs(column, @pairs, direction, missing),
    (a, b) => a < b,
  )
  strays
}

// How many pairs have each relation.
pub data RelationCounts {
  ties: Size,
  rises: Size,
  falls: Size,
  missing_first: Size,
  missing_last: Size,
}

internal fn TiedPairs.counts(self, column: Column) -> RelationCounts {
  proved require @suits(column)
  claim result.ties == pairs_with(column, @pairs, :tie).size
  claim result.rises == pairs_with(column, @pairs, :rises).size
  claim result.falls == pairs_with(column, @pairs, :falls).size
  claim result.missing_first == pairs_with(column, @pairs, :missing_first).size
  claim result.missing_last == pairs_with(column, @pairs, :missing_last).size

  var counts: [Size; 5] = [0; 5]
  for done, group in @groups {
    invariant every relation: Relation {
      counts[Int(relation)] == pairs_with(column, joined(@groups[..done]), relation).size
    }

    counts[Int(column.relations[group[0]])] += group.size
  }

  prove every relation: Relation {
    counts[Int(relation)] == pairs_with(column, @pairs, relation).size
  } by {
    permutation_filter(joined(@groups), @pairs, pair => column.relations.get(pair) == relation)
    permutation_size(
      pairs_with(column, joined(@groups), relation),
      pairs_with(column, @pairs, relation),
    )
  }

  RelationCounts {
    ties: counts[Int(Relation.tie)],
    rises: counts[Int(Relation.rises)],
    falls: counts[Int(Relation.falls)],
    missing_first: counts[Int(Relation.missing_first)],
    missing_last: counts[Int(Relation.missing_last)],
  }
}

spec fn has_relation(column: Column, pair: Int, is_wanted: fn(Relation) -> Bool) -> Bool {
  column.relations.get(pair) is some(relation) and is_wanted(relation)
}

proof fn first_pairs_stand_for_all(
  tied: TiedPairs,
  column: Column,
  is_wanted: fn(Relation) -> Bool,
) {
  require tied.suits(column)
  claim is_permutation(
    joined(tied.groups.filter(group => has_relation(column, group[0], is_wanted))),
    tied.pairs.filter(pair => has_relation(column, pair, is_wanted)),
  )

  filter_keeps_whole_groups(tied.groups, pair => has_relation(column, pair, is_wanted))
}

proof fn filter_keeps_whole_groups(groups: [[Size]], is_kept: fn(Int) -> Bool) {
  require every group in groups {
    group.size > 0 and every pair in group { is_kept(pair) == is_kept(group[0]) }
  }

  claim joined(groups.filter(group => is_kept(group[0])))
    == joined(groups).filter(pair => is_kept(pair))

  if groups.last() is some(last) {
    filter_keeps_whole_groups(groups[..groups.size - 1], is_kept)
    if is_kept(last[0]) { filter_all(last, pair => is_kept(pair)) }
  }
}

proof fn range_has_each_once(count: Size, pair: Size) {
  claim range_list(0, count).count_of(pair) == if pair < count { 1 } else { 0 }
}

proof fn counts_add_up(groups: [List<Size>], pair: Size) {
  claim groups.flat_map(group => group).count_of(pair) == groups.sum(group => group.count_of(pair))
}
