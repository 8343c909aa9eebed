data Parcel { label: Text = "", kilos: F64 = 0.0, price: F64? = none }

fn label(parcel: Parcel) -> Str { parcel.label }
fn kilos(parcel: Parcel) -> F64 { parcel.kilos }
fn price(parcel: Parcel) -> F64? { parcel.price }

test "a key says whether its value rises, falls or ties" {
  key = SortKey.by("label", label)
  expect relate(key, Parcel { label: "a" }, Parcel { label: "b" }) == :rises
  expect relate(key, Parcel { label: "b" }, Parcel { label: "a" }) == :falls
  expect relate(key, Parcel { label: "a" }, Parcel { label: "a", kilos: 1.0 }) == :tie
}

test "none is missing, and two missing values tie" {
  key = SortKey.by_optional("price", price)
  expect relate(key, Parcel {}, Parcel { price: 1.0 }) == :missing_first
  expect relate(key, Parcel { price: 1.0 }, Parcel {}) == :missing_last
  expect relate(key, Parcel {}, Parcel {}) == :tie
  expect relate(key, Parcel { price: 1.0 }, Parcel { price: 2.0 }) == :rises
}

test "a NaN is missing" {
  key = each(SortKey.by("kilos", kilos), SortKey.by_optional("price", price))
  unknown = Parcel { kilos: 0.0 / 0.0, price: 0.0 / 0.0 }
  expect relate(key, unknown, Parcel { kilos: 1.0, price: 1.0 }) == :missing_first
  expect relate(key, unknown, unknown) == :tie
}

fn label_and_kilos(parcel: Parcel) -> (Str, F64) { (parcel.label, parcel.kilos) }

test "a value that holds a NaN is missing" {
  key = SortKey.by("label and kilos", label_and_kilos)
  unknown = Parcel { label: "a", kilos: 0.0 / 0.0 }
  expect relate(key, unknown, Parcel { label: "b" }) == :missing_first
}

fn has_lower_initial(a: Parcel, b: Parcel) -> Bool { a.label[0] < b.label[0] }
fn is_unlabeled(parcel: Parcel) -> Bool { parcel.label.is_empty() }

test "a comparator isn't given a missing value" {
  key = SortKey.new("initial", has_lower_initial, is_unlabeled)
  expect relate(key, Parcel { label: "ab" }, Parcel {}) == :missing_last
  expect relate(key, Parcel { label: "ab" }, Parcel { label: "ac" }) == :tie
}

fn is_no_heavier(a: Parcel, b: Parcel) -> Bool { a.kilos <= b.kilos }

test "a comparator that's written with <= is refused" {
  key = SortKey.new("kilos", is_no_heavier)
  expect relate(key, Parcel {}, Parcel {}) fails ContradictoryKey { name: "kilos" }
}
