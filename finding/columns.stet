// Reads the rows once, to see how each key relates their neighbors. The search only looks at this.

import ../sort_key { ContradictoryKey, Relation, SortKey, is_consistent, relate }
import ./fit_spec { is_column_of }

// What one key says about each pair of neighbors. Pair n is rows n and n + 1.
pub data Column { name: Text, relations: List<Relation> }

internal fn Column.of<Row>(key: SortKey<Row>, rows: [Row]) -> Column fails ContradictoryKey {
  claim if succeeds { is_column_of(result, key, rows) }
  claim if is_consistent(key) { succeeds }

  pair_count = max(rows.size - 1, 0)
  Column {
    name: key.name,
    relations: List.filled_by(pair_count, pair => relate(key, rows[pair], rows[pair + 1])),
  }
}
