// Packs each recipient's weight, floor and cap into one word, if they're small enough.
//
// The words go in the list that will hold the amounts, so they take no memory of their own. Later
// passes read a quarter of the bytes, and work on a row of recipients with each instruction.

part proofs/packing

import parallel
import cpu/simd512
import ./ascending { ascend_in, is_ascending_in }
import ./limits { Capacity }
import ./rate { Rate, fractions_chain }
import ./rule {
  have_ascending_ids, is_common_rate, is_over_cap, is_under_floor, limited_share, remainder_of,
  rounded_down, spent,
}
import ./screen { Screen }
import ./slices { piece, pieces_add_up, slice_count, slice_size }
import ./terms { Recipient }

const weight_bits = 24
const coin_bits = 20

pub const max_weight = (1 << weight_bits) - 1
pub const max_coins = (1 << coin_bits) - 1

// This many words fill the widest vector.
pub const row_size = 8

// How far ahead a pass asks for its words. The processor's own prefetching doesn't keep up.
pub const words_ahead = 256
const recipients_ahead = 128

// Each thread packs this many at a time. Threads that first touched one huge page together would
// each have to clear a copy of it, so a part spans a few.
const part_size = 1 << 19

pub inline fn total(row: [Int; row_size]) -> Int {
  claim result == row.sum()

  var sum = 0
  for k in 0..row_size { sum += row[k] }
  sum
}

pub type SmallWeight = Int where 0 <= it <= max_weight
pub type SmallCoins = Int where 0 <= it <= max_coins

pub data Terms { weight: SmallWeight, floor: SmallCoins, cap: SmallCoins }

pub inline fn Terms.word(self) -> Int {
  claim Terms(result) == self

  Int.wrap(u64(@weight) | u64(@floor) << weight_bits | u64(@cap) << (weight_bits + coin_bits))
}

pub inline fn Terms.new(word: Int) -> Terms {
  claim result == terms_of(word)

  bits = u64.wrap(word)
  Terms {
    weight: Int(bits & max_weight),
    floor: Int(bits >> weight_bits & max_coins),
    cap: Int(bits >> (weight_bits + coin_bits)),
  }
}

// The search doesn't look at identifiers.
pub fn Terms.recipient(self) -> Recipient {
  Recipient { id: 0, weight: @weight, floor: @floor, cap: @cap }
}

// What a word holds. A proof's words can be any size, so a spec function mustn't give one to
// ordinary code. That passes here, but not in an importer's release.
pub spec fn terms_of(word: Int) -> Terms {
  Terms {
    weight: word & max_weight,
    floor: word >> weight_bits & max_coins,
    cap: word >> (weight_bits + coin_bits) & max_coins,
  }
}

pub spec fn unpacked(word: Int) -> Recipient {
  terms = terms_of(word)
  Recipient { id: 0, weight: terms.weight, floor: terms.floor, cap: terms.cap }
}

pub spec fn members(words: [Int]) -> [Recipient] { words.map(word => unpacked(word)) }

pub spec fn are_sound(words: [Int]) -> Bool {
  every word in words { terms_of(word).floor <= terms_of(word).cap }
}

// Whoever a word stands for at this position. Past the list's end, it's someone who can't be paid.
pub spec fn entry(recipients: [Recipient], at: Int) -> Recipient {
  if 0 <= at < recipients.size { recipients[at] } else { Recipient { id: 0, weight: 0, cap: 0 } }
}

// Packing loses nothing but the identifier, and the part of a cap that's over `max_coins`.
pub spec fn is_word_of(word: Int, recipient: Recipient) -> Bool {
  terms = terms_of(word)
  terms.weight == recipient.weight
    and terms.floor == recipient.floor
    and terms.cap == min(recipient.cap, max_coins)
    and terms.floor <= terms.cap
}

pub spec fn are_words_of(words: [Int], recipients: [Recipient]) -> Bool {
  words.size % row_size == 0
    and recipients.size <= words.size < recipients.size + row_size
    and every at, word in words { is_word_of(word, entry(recipients, at)) }
}

// The rate pays nobody past a cap that was cut.
pub spec fn stand_in_for(words: [Int], recipients: [Recipient], rate: Rate) -> Bool {
  are_words_of(words, recipients) and every each in recipients {
    each.cap <= max_coins or each.weight * rate.coins <= max_coins * rate.weight
  }
}

// What packing finds out about some recipients.
pub data Summary {
  capacity: Capacity = Capacity {},
  weight: i128 = 0,
  packed_most: i128 = 0,        // The most that can be paid within the caps as they're packed.
  cut_weight: SmallWeight = 0,  // Nobody whose cap was cut down to `max_coins` weighs more.
  ids_ascend: Bool = true,
}

// The other two fields only steer the search.
pub spec fn Summary.is_of(self, recipients: [Recipient]) -> Bool {
  @capacity.is_of(recipients)
    and (not @ids_ascend or have_ascending_ids(recipients))
    and every recipient in recipients {
      recipient.cap <= max_coins or recipient.weight <= @cut_weight
    }
}

fn Summary.plus(self, other: Summary) -> Summary {
  Summary {
    capacity: @capacity.plus(other.capacity),
    weight: @weight + other.weight,
    packed_most: @packed_most + other.packed_most,
    cut_weight: max(@cut_weight, other.cut_weight),
    ids_ascend: @ids_ascend and other.ids_ascend,
  }
}

// The last row is filled up with zeros, which are the terms of someone who can't be paid.
pub data Roll { words: List<Int>, summary: Summary }

// Returns none if a weight or a floor doesn't fit, or a floor is above its cap.
pub fn pack(recipients: [Recipient]) -> Roll? {
  claim (result is not none) == every recipient in recipients { fits(recipient) }
  claim if result is some(roll) {
    are_words_of(roll.words, recipients) and roll.summary.is_of(recipients)
  }

  // A list that doesn't fit usually shows it at once, which saves a pass.
  if recipients.first_items(row_size).any(recipient => not fits(recipient)) { return none }

  var words = List.filled(recipients.size.round_up(row_size), 0)
  var parts = List<Summary?>.filled(recipients.size.ceil_div(part_size), none)
  parallel.each_index(parts.size, k => {
    invariant every j in 0..k { describes(parts[j], piece(recipients, j, part_size)) }
    invariant every at in 0..min(k * part_size, words.size) {
      parts[at / part_size] is none or is_word_of(words[at], entry(recipients, at))
    }

    parts[k] = pack_part(recipients.chunk_up_to(k, part_size), edit words.chunk_up_to(k, part_size))
  })

  var summary = Summary {}
  proof parts_cover(recipients, parts)
  for k, part in parts {
    invariant summary.capacity.least == parts[..k].sum(each => or_empty(each).capacity.least)
    invariant summary.capacity.most == parts[..k].sum(each => or_empty(each).capacity.most)
    invariant every j in 0..k {
      parts[j] is some(each) and each.cut_weight <= summary.cut_weight
    }

    invariant if summary.ids_ascend { is_ascending_in(0, k * part_size, recipients) }

    summary = summary.plus(try part)
    summary.ids_ascend &= ascend_in(k * part_size, k * part_size + 1, recipients)
  }

  Roll { words, summary }
}

inline fn fits(recipient: Recipient) -> Bool {
  (recipient.weight <= max_weight) & (recipient.floor <= min(recipient.cap, max_coins))
}

simd fn pack_part(recipients: [Recipient], edit words: [Int]) -> Summary? {
  require recipients.size <= words.size <= part_size
  proved require words.size % row_size == 0, words.size < recipients.size + row_size
  claim (result is not none) == every recipient in recipients { fits(recipient) }
  claim if result is some(summary) {
    are_words_of(words, recipients) and summary.is_of(recipients)
  }

  var last_row = [Recipient { id: 0, weight: 0, cap: 0 }; row_size]

  // Caps can be any size, so their halves are added separately.
  var least = [0; row_size], most_high = [0; row_size], most_low = [0; row_size]
  var weight = [0; row_size], packed_most = [0; row_size], cut_weight = [0; row_size]
  var misfits = [0; row_size], ids_ascend = true, at: Size = 0
  while at + row_size <= words.size {
    invariant every k in 0..row_size { 0 <= least[k] <= at * max_coins }
    invariant every k in 0..row_size { 0 <= packed_most[k] <= at * max_coins }
    invariant every k in 0..row_size { 0 <= weight[k] <= at * max_weight }
    invariant every k in 0..row_size { 0 <= most_high[k] <= at * 0x7fff_ffff }
    invariant every k in 0..row_size { 0 <= most_low[k] <= at * 0xffff_ffff }
    invariant at % row_size == 0, at <= words.size
    invariant least.sum() == before(recipients, at).sum(each => min(each.floor, max_coins))
    invariant (most_high.sum() << 32) + most_low.sum()
      == before(recipients, at).sum(each => each.most())
    invariant are_flagged(misfits, recipients, at), bound_the_cut(cut_weight, recipients, at)
    invariant every i in 0..at { is_word_if_it_fits(words[i], entry(recipients, i)) }
    invariant if ids_ascend { is_ascending_in(0, at, recipients) }
    invariant if at <= recipients.size {
      every k in 0..row_size { last_row[k] == entry(recipients, -1) }
    }

    for k in 0..row_size by 2 { recipients.prefetch(at + k + recipients_ahead) }
    is_short = at + row_size > recipients.size
    if is_short {
      for k, recipient in recipients[at..] { last_row[k] = recipient }
    }

    source = if is_short { last_row[..] } else { recipients[at..at + row_size] }
    prove every k in 0..row_size { source[k] == entry(recipients, at + k) }
    var row = [0; row_size]
    for k in 0..row_size {
      invariant least.sum() == before(recipients, at + k).sum(each => min(each.floor, max_coins))
      invariant (most_high.sum() << 32) + most_low.sum()
        == before(recipients, at + k).sum(each => each.most())
      invariant are_flagged(misfits, recipients, at + k)
      invariant bound_the_cut(cut_weight, recipients, at + k)
      invariant every j in 0..k { is_word_if_it_fits(row[j], entry(recipients, at + j)) }

      recipient = source[k]
      terms = Terms {
        weight: min(recipient.weight, max_weight),
        floor: min(recipient.floor, max_coins),
        cap: min(recipient.cap, max_coins),
      }

      row[k] = terms.word()
      misfits[k] |= Int(not fits(recipient))
      least[k] += terms.floor
      weight[k] += terms.weight
      packed_most[k] += min(recipient.most(), max_coins)
      most_high[k] += recipient.most() >> 32
      most_low[k] += Int(u32.wrap(recipient.most()))
      cut_weight[k] = max(cut_weight[k], if recipient.cap > max_coins { terms.weight } else { 0 })
    }

    for k in 0..row_size { words[at + k] = row[k] }

    // A pass of its own would add a third to the time of the whole division.
    ids_ascend = ids_ascend and ascend_in(at, at + row_size, recipients)
    at += row_size
  }

  if total(misfits) > 0 { return none }

  var heaviest = 0
  for k in 0..row_size { heaviest = max(heaviest, cut_weight[k]) }
  prove every k in 0..row_size { cut_weight[k] <= heaviest }
  prove every i, each in recipients {
    each == entry(recipients, i) and (each.cap <= max_coins or each.weight <= heaviest)
  }

  Summary {
    capacity: Capacity {
      least: total(least),
      most: (i128(total(most_high)) << 32) + total(most_low),
    },
    weight: total(weight),
    packed_most: total(packed_most),
    cut_weight: heaviest,
    ids_ascend,
  }
}

// Clears the word of everyone whom the screen leaves out. The roll then has this capacity.
pub fn Roll.leave_out(edit self, screen: Screen, capacity: Capacity) {
  // Past this, a cap that was cut would seem to be under the smallest payment.
  require screen.smallest_payment <= max_coins
  claim @words.size == (old @words).size
  claim every at, word in old @words { unpacked(@words[at]) == screen.terms_of(unpacked(word)) }
  claim @summary.capacity == capacity
  claim @summary.cut_weight == old @summary.cut_weight,
    @summary.ids_ascend == old @summary.ids_ascend

  edit words = @words[..]
  var totals = List.filled(slice_count(words.size), (0, 0))
  parallel.each_index(totals.size, k => {
    totals[k] = leave_out_of_slice(edit words.chunk_up_to(k, slice_size), screen)
  })

  @summary.capacity = capacity
  @summary.weight = totals.sum(((weight, _)) => i128(weight))
  @summary.packed_most = totals.sum(((_, most)) => i128(most))
}

// Returns the weight that's left, and the most that can then be paid within the packed caps.
simd fn leave_out_of_slice(edit words: [Int], screen: Screen) -> (Int, Int) {
  require words.size <= slice_size
  claim every at, word in old words { unpacked(words[at]) == screen.terms_of(unpacked(word)) }

  simd512.enable()
  var weight = 0, most = 0
  for at in 0..words.size {
    words[at] = if screen.leaves_out(Terms(words[at]).recipient()) { 0 } else { words[at] }
    terms = Terms(words[at])
    weight += terms.weight
    most += terms.recipient().most()
  }

  (weight, most)
}
