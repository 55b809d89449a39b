// Takes a sample of a long packed roll. It only guides guesses, and never changes an answer.

import ./packing { row_size }

// A shorter roll is in the cache after one pass, so a sample wouldn't save anything.
pub const min_sampled_size = 16_384

const words_per_sampled_word = 32
const max_sample_size = 1 << 18
const rows_per_thread = 1024

// One row from each of many equal stretches of the roll, or nothing if the roll is short. Where
// the row is in its stretch varies, so that a roll with a regular pattern is sampled fairly.
pub fn sample_of(words: [Int]) -> List<Int> {
  if words.size < min_sampled_size { return [] }

  rows = min(words.size / words_per_sampled_word, max_sample_size) / row_size
  stretch = words.size / row_size / rows
  var sample = List.filled(rows * row_size, 0)
  sample.parallel_chunks(rows_per_thread * row_size, (start, edit part) => {
    for k in 0..part.size / row_size {
      number = start / row_size + k
      row = number * stretch + Int((u64(number) *% 0x9e37_79b9_7f4a_7c15).mul_high(u64(stretch)))
      for lane in 0..row_size { part[k * row_size + lane] = words[row * row_size + lane] }
    }
  })

  sample
}
