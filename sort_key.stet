// The candidate keys, and what one of them says about two rows.

// One thing that a list might be sorted by.
pub type SortKey<Row> {
  pub readonly name: Text,
  before: fn(Row, Row) -> Bool,
  is_missing: fn(Row) -> Bool,
}

// What happens to a key's value from one row to another. Two missing values tie.
pub type Relation = tie | rises | falls | missing_first | missing_last

// A comparator put each of two rows before the other.
pub data ContradictoryKey { name: Text }

ContradictoryKey is Shown {
  fn text(self) -> Text {
    "the key \"{@name}\" puts each of two rows before the other: compare with <, and not <="
  }
}

// Makes a key from a comparator. As in any sort, `before` has to be a strict weak order, like `<`.
// It's never given a row whose value is missing.
pub fn SortKey.new(
  take name: Text,
  take before: fn(Row, Row) -> Bool,
  take is_missing: fn(Row) -> Bool = is_never_missing,
) -> SortKey<Row> {
  SortKey { name, before, is_missing }
}

// Makes a key that compares a value with `<`. A NaN counts as missing.
pub fn SortKey.by<Row, Value: Ordered>(
  take name: Text,
  take value_of: fn(Row) -> Value,
) -> SortKey<Row> {
  claim is_consistent(result) and result.name == name
  claim every a: Row {
    every b: Row {
      relation(result, a, b) == by_value(some(value_of(a)), some(value_of(b)))
    }
  }

  SortKey { name, before: is_less(_, _, value_of), is_missing: has_nan(_, value_of) }
}

// Like `by`, for a value that's none where it's missing.
pub fn SortKey.by_optional<Row, Value: Ordered>(
  take name: Text,
  take value_of: fn(Row) -> Value?,
) -> SortKey<Row> {
  claim is_consistent(result) and result.name == name
  claim every a: Row {
    every b: Row { relation(result, a, b) == by_value(value_of(a), value_of(b)) }
  }

  SortKey { name, before: is_some_and_less(_, _, value_of), is_missing: has_none(_, value_of) }
}

// How `<` relates two values. One that doesn't equal itself is a NaN, and is missing as none is.
spec fn by_value<Value: Ordered>(a: Value?, b: Value?) -> Relation {
  if a is some(left) and left == left {
    if b is some(right) and right == right {
      return if left < right { :rises } else if right < left { :falls } else { :tie }
    }

    return :missing_last
  }

  if b is some(right) and right == right { :missing_first } else { :tie }
}

// The key's comparator is a strict weak order on the rows that have a value.
pub spec fn is_consistent<Row>(key: SortKey<Row>) -> Bool {
  every a: Row {
    every b: Row {
      if not lacks_value(key, a) and not lacks_value(key, b) and puts_before(key, a, b) {
        not puts_before(key, b, a) and every c: Row {
          lacks_value(key, c) or puts_before(key, a, c) or puts_before(key, c, b)
        }
      }
    }
  }
}

pub spec fn relation<Row>(key: SortKey<Row>, a: Row, b: Row) -> Relation {
  if lacks_value(key, a) {
    return if lacks_value(key, b) { :tie } else { :missing_first }
  }

  if lacks_value(key, b) { return :missing_last }
  if puts_before(key, a, b) { :rises } else if puts_before(key, b, a) { :falls } else { :tie }
}

// Claims only ask a key through these two, which have an answer even if its function panics or
// never ends. A caller's release may have to prove some of them, whatever its keys are.
spec fn lacks_value<Row>(key: SortKey<Row>, row: Row) -> Bool {
  opaque
  call_is_missing(key, row) returns _ and call_is_missing(key, row)
}

spec fn puts_before<Row>(key: SortKey<Row>, a: Row, b: Row) -> Bool {
  opaque
  call_before(key, a, b) returns _ and call_before(key, a, b)
}

// A claim can't ask whether a stored function returns, but it can ask that of these.
fn call_is_missing<Row>(key: SortKey<Row>, row: Row) -> Bool { key.is_missing(row) }
fn call_before<Row>(key: SortKey<Row>, a: Row, b: Row) -> Bool { key.before(a, b) }

pub fn relate<Row>(key: SortKey<Row>, a: Row, b: Row) -> Relation fails ContradictoryKey {
  claim if succeeds { result == relation(key, a, b) }
  claim if is_consistent(key) { succeeds }

  // A caller's release needs this step if its comparator may panic, though our own proofs don't.
  proof if is_consistent(key) { never_contradicts(key, a, b) }
  match (call_is_missing(key, a), call_is_missing(key, b)) {
    (true, true) => :tie
    (true, false) => :missing_first
    (false, true) => :missing_last
    (false, false) => match (call_before(key, a, b), call_before(key, b, a)) {
      (false, false) => :tie
      (true, false) => :rises
      (false, true) => :falls
      (true, true) => fail ContradictoryKey { name: key.name }
    }
  }
}

fn is_never_missing<Row>(_row: Row) -> Bool { false }

fn is_less<Row, Value: Ordered>(a: Row, b: Row, value_of: fn(Row) -> Value) -> Bool {
  value_of(a) < value_of(b)
}

fn is_some_and_less<Row, Value: Ordered>(a: Row, b: Row, value_of: fn(Row) -> Value?) -> Bool {
  value_of(a) is some(left) and value_of(b) is some(right) and left < right
}

fn has_nan<Row, Value: Ordered>(row: Row, value_of: fn(Row) -> Value) -> Bool {
  is_nan(value_of(row))
}

fn has_none<Row, Value: Ordered>(row: Row, value_of: fn(Row) -> Value?) -> Bool {
  if value_of(row) is some(value) { is_nan(value) } else { true }
}

// Under `<`, a NaN would tie with everything, and 2, NaN, 1 would seem to be in order.
fn is_nan<Value: Equal>(value: Value) -> Bool { value != value }

proof fn never_contradicts<Row>(key: SortKey<Row>, a: Row, b: Row) {
  require is_consistent(key)
  claim lacks_value(key, a)
    or lacks_value(key, b)
    or not puts_before(key, a, b)
    or not puts_before(key, b, a)
}

pub proof fn relation_is_an_order<Row>(key: SortKey<Row>, a: Row, b: Row, c: Row) {
  require is_consistent(key)
  claim (relation(key, a, b) == :rises) == (relation(key, b, a) == :falls)
  claim if relation(key, a, b) is :tie | :rises and relation(key, b, c) is :tie | :rises {
    relation(key, a, c) == if relation(key, a, b) == :tie { relation(key, b, c) } else { :rises }
  }

  // So a value can't both rise and fall.
  never_contradicts(key, a, b)
}
