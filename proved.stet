// What's proved about the package from a caller's side.

import ./finding/search { Search }
import ./howsorted { Chain, SortKey, explain }
import ./order_spec { has_no_strays }

pub data FloatRow { sure: F64, maybe: F64? }

fn sure(row: FloatRow) -> F64 { row.sure }
fn maybe(row: FloatRow) -> F64? { row.maybe }

// A generic function is proved for the types that the package gives it. The demo has keys that are
// integers and text, and these add floats, which may be NaN.
pub fn float_keys() -> List<SortKey<FloatRow>> {
  [SortKey.by("sure", sure), SortKey.by_optional("maybe", maybe)]
}

// Allowing strays neither takes away an exact chain nor adds one.
pub proof fn exact_chains_are_kept(
  rows: [Int],
  keys: [SortKey<Int>],
  max_strays: Size,
  max_chains: Size?,
  first_key: Str?,
) {
  claim if explain(rows, keys, 0, none, first_key) returns strict
      and explain(rows, keys, max_strays, max_chains, first_key) returns tolerant {
    every chain: Chain {
      strict.chains.has(chain) == (tolerant.chains.has(chain) and has_no_strays(chain.steps))
    }
  }
}

// Naming a first key keeps each chain that begins with it, evidence and all, and adds none.
pub proof fn first_keys_chains_are_kept(
  rows: [Int],
  keys: [SortKey<Int>],
  max_strays: Size,
  max_chains: Size?,
  name: Str,
) {
  claim if explain(rows, keys, max_strays, none) returns unnamed
      and explain(rows, keys, max_strays, max_chains, name) returns named {
    every chain: Chain {
      named.chains.has(chain) == (unnamed.chains.has(chain) and chain.steps[0].name == name)
    }
  }
}
