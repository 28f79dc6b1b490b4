// Counts of tasks, workers and polls, and lists that keep only a window of polls.

pub type Count = Int where it >= 0

// A number of polls.
pub type Window = Int where it >= 1

// Adds an item, and forgets the oldest if there are then more than `window`.
pub fn push_recent<T>(edit items: List<T>, take item: T, window: Window) {
  items.push(item)
  if items.size > window { _ = items.remove(0) }
}
