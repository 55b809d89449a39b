// What a request is made of.

// An amount of money, in the currency's smallest unit.
pub type Coins = Int where it >= 0

// Only the ratios between weights matter.
pub type Weight = Int where it >= 0

// No fund is larger than the default cap. A floor above the cap can be written, so that a request
// that has one is refused and doesn't panic.
pub data Recipient { id: Int, weight: Weight, floor: Coins = 0, cap: Coins = Int.max_value() }

// The most that any rate pays this recipient.
pub fn Recipient.most(self) -> Coins {
  if @weight == 0 { @floor } else { @cap }
}
