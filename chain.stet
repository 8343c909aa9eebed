// A chain of keys that explains a list's order, with the evidence for each key.

pub type Direction = ascending | descending

// The end of the list where missing values go, whichever way the other values run.
pub type End = first | last

// One key of a chain. Its evidence is about the pairs of neighboring rows that the keys before it
// left tied.
pub data Step {
  // The key's position in the caller's list of keys.
  key: Size,
  name: Text,
  // This is none if none of those pairs has two different values.
  direction: Direction?,
  // This is none if none of those pairs has a value beside a missing one.
  missing: End?,
  // How many of the pairs this key puts in the order that they're in.
  decided: Size,
  // How many of them it leaves tied.
  ties: Size,
}

Step is Shown {
  fn text(self) -> Text {
    var words = copy @name
    if @direction is some(direction) { words.add(" {direction}") }
    if @missing is some(end) { words.add(" (missing {end})") }
    words
  }
}

// Sorts by the first step's key, breaks its ties by the second's, and so on.
pub data Chain { steps: List<Step> }

Chain is Shown {
  fn text(self) -> Text { @steps.map(step => "{step}").join(", then ") }
}
