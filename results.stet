// The public types that a batch gives back.

// A library for another language can't export a type from a private module, even by a pub alias.
pub module

// What a batch does to the tables. Each list of names is sorted.
pub data Report {
  added: List<Text>,
  removed: List<Text>,
  // Those that exist both before and after, if their order reads differently, or holds a table that
  // a step added, set an entry in or unset one in. No other table's lookups change.
  changed: List<Text>,
}

// What one of a batch's steps was to set.
pub data Entry<K: Key + Copy + Owned, V: Owned> { table: Text, key: K, value: V }
