// Works out which chains of keys and directions explain the order that a list is already in.

pub module

import ./sort_key

pub type SortKey<Row> = sort_key.SortKey<Row>
pub type ContradictoryKey = sort_key.ContradictoryKey
