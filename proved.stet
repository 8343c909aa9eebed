// A generic function is proved for the types that the package gives it. The demo has keys that are
// integers and text, and these add floats, which may be NaN.

import ./howsorted { SortKey }

pub data Reading { sure: F64, maybe: F64? }

fn sure(reading: Reading) -> F64 { reading.sure }
fn maybe(reading: Reading) -> F64? { reading.maybe }

pub fn float_keys() -> List<SortKey<Reading>> {
  [SortKey.by("sure", sure), SortKey.by_optional("maybe", maybe)]
}
