// Runs searches side by side, and gives the same answer as running them one by one.
import parallel

// Returns the position of the first item for which something is found, and what was found. Each
// batch is searched to its end, so `batch_size` changes the time that this takes, and nothing else.
pub inline fn first_found<T, R>(
  items: [T],
  batch_size: Size,
  find: pure fn(T) -> R?,
) -> (Size, R)? {
  require batch_size > 0

  for first in 0..items.size by batch_size {
    for at, each in take parallel.map(items[first..].first_items(batch_size), find) {
      if take each is some(found) { return (first + at, found) }
    }
  }

  none
}
