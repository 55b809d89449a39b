// Packs each recipient's weight, floor and cap into one word, if they're small enough.
//
// The words go in the list that will hold the amounts, so they take no memory of their own. Later
// passes read a quarter of the bytes, and work on a row of recipients with each instruction.

import parallel
import cpu/simd512
import ./limits { Capacity }
import ./slices { slice_count, slice_size }
import ./terms { Recipient }

const weight_bits = 24
const coin_bits = 20

pub const max_weight = (1 << weight_bits) - 1
pub const max_coins = (1 << coin_bits) - 1

// This many words fill the widest vector.
pub const row_size = 8

// How far ahead a pass asks for its words. The processor's own prefetching doesn't keep up.
pub const words_ahead = 256

pub type SmallWeight = Int where 0 <= it <= max_weight
pub type SmallCoins = Int where 0 <= it <= max_coins

pub data Terms { weight: SmallWeight, floor: SmallCoins, cap: SmallCoins }

pub inline fn Terms.word(self) -> Int {
  Int.wrap(u64(@weight) | u64(@floor) << weight_bits | u64(@cap) << (weight_bits + coin_bits))
}

pub inline fn Terms.new(word: Int) -> Terms {
  bits = u64.wrap(word)
  Terms {
    weight: Int(bits & max_weight),
    floor: Int(bits >> weight_bits & max_coins),
    cap: Int(bits >> (weight_bits + coin_bits)),
  }
}

// The search doesn't look at identifiers.
pub fn Terms.recipient(self) -> Recipient {
  Recipient { id: 0, weight: @weight, floor: @floor, cap: @cap }
}

// What packing finds out about some recipients.
pub data Summary {
  capacity: Capacity = Capacity {},
  weight: i128 = 0,
  packed_most: i128 = 0,        // The most that can be paid within the caps as they're packed.
  cut_weight: SmallWeight = 0,  // Nobody whose cap was cut down to `max_coins` weighs more.
}

fn Summary.plus(self, other: Summary) -> Summary {
  Summary {
    capacity: @capacity.plus(other.capacity),
    weight: @weight + other.weight,
    packed_most: @packed_most + other.packed_most,
    cut_weight: max(@cut_weight, other.cut_weight),
  }
}

// The last row is filled up with zeros, which are the terms of someone who can't be paid.
pub data Roll { words: List<Int>, summary: Summary }

// Returns none if a weight or a floor doesn't fit, or a floor is above its cap.
pub fn pack(recipients: [Recipient]) -> Roll? {
  // A list that doesn't fit usually shows it at once, which saves a pass.
  if recipients.first_items(row_size).any(recipient => not fits(recipient)) { return none }

  var words = List.filled(recipients.size.round_up(row_size), 0)
  var parts = List<Summary?>.filled(slice_count(recipients.size), none)
  parallel.each_index(parts.size, k => {
    parts[k] =
      pack_slice(recipients.chunk_up_to(k, slice_size), edit words.chunk_up_to(k, slice_size))
  })

  var summary = Summary {}
  for part in parts { summary = summary.plus(try part) }
  Roll { words, summary }
}

inline fn fits(recipient: Recipient) -> Bool {
  (recipient.weight <= max_weight) & (recipient.floor <= min(recipient.cap, max_coins))
}

simd fn pack_slice(recipients: [Recipient], edit words: [Int]) -> Summary? {
  require recipients.size <= words.size <= slice_size

  simd512.enable()

  // Caps can be any size, so their halves are added separately.
  var misfits = 0
  var least = 0
  var most_high = 0
  var most_low = 0
  var weight = 0
  var packed_most = 0
  var cut_weight = 0
  for at, recipient in recipients {
    terms = Terms {
      weight: min(recipient.weight, max_weight),
      floor: min(recipient.floor, max_coins),
      cap: min(recipient.cap, max_coins),
    }

    words[at] = terms.word()
    misfits += Int(not fits(recipient))
    least += terms.floor
    weight += terms.weight
    packed_most += min(recipient.most(), max_coins)
    most_high += recipient.most() >> 32
    most_low += recipient.most() & 0xffff_ffff
    cut_weight = max(cut_weight, if recipient.cap > max_coins { terms.weight } else { 0 })
  }

  if misfits > 0 { return none }
  Summary {
    capacity: Capacity { least, most: (i128(most_high) << 32) + most_low },
    weight,
    packed_most,
    cut_weight,
  }
}
