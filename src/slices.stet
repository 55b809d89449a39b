// Cuts a list into the slices that threads work on. The cuts depend only on the list's size, so
// every step has the same result on any number of threads.

import parallel

// A slice of recipients fits in a core's own cache, and an offset into one fits in a u16.
pub const slice_size = 8192

pub fn slice_count(size: Size) -> Size { size.ceil_div(slice_size) }

// What `items.chunk_up_to(k, size)` is, or nothing if that would be past the end.
pub spec fn piece<T: Exact>(items: [T], k: Int, size: Int) -> [T] {
  require k >= 0, size > 0

  items[min(k * size, items.size)..min(k * size + size, items.size)]
}

// Returns what `summarize` makes of each slice, in order.
pub inline fn map_slices<T, U: Owned, E>(
  items: [T],
  summarize: pure fn([T]) -> U fails E,
) -> List<U> fails E {
  parallel.filled_by(slice_count(items.size), k => summarize(items.chunk_up_to(k, slice_size)))
}

// The processor's own prefetching stops at each page, and doesn't keep up with a pass.
pub inline fn read_ahead<T>(items: [T], at: Size) { items.prefetch(at + 64) }

// If each part holds the total of one piece of a list, the parts add up to the list's total.
pub proof fn pieces_add_up<T: Exact, U: Exact>(
  items: [T],
  size: Int,
  of_item: fn(T) -> Int,
  parts: [U],
  of_part: fn(U) -> Int,
) {
  require size > 0
  require every k, part in parts { of_part(part) == piece(items, k, size).sum(of_item) }
  decreases parts.size
  claim parts.sum(of_part) == items[..min(parts.size * size, items.size)].sum(of_item)
  claim if parts.size * size >= items.size { parts.sum(of_part) == items.sum(of_item) }

  if parts.size > 0 {
    pieces_add_up(items, size, of_item, parts[..parts.size - 1], of_part)
  }
}
