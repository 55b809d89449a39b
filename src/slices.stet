// Cuts a list into the slices that threads work on. The cuts depend only on the list's size, so
// every step has the same result on any number of threads.

import parallel

// A slice of recipients fits in a core's own cache, and an offset into one fits in a u16.
pub const slice_size = 8192

pub fn slice_count(size: Size) -> Size { size.ceil_div(slice_size) }

// Returns what `summarize` makes of each slice, in order.
pub fn map_slices<T, U: Owned, E>(items: [T], summarize: pure fn([T]) -> U fails E) -> List<U>
    fails E {
  parallel.filled_by(slice_count(items.size), k => summarize(items.chunk_up_to(k, slice_size)))
}

// The processor's own prefetching stops at each page, and doesn't keep up with a pass.
pub inline fn read_ahead<T>(items: [T], at: Size) { items.prefetch(at + 64) }
