// What claims say about any list. None of this is built.

pub spec fn are_distinct(items: [Text]) -> Bool {
  every i in 0..items.size {
    every earlier in 0..i { items[earlier] != items[i] }
  }
}
