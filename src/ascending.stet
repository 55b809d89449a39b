// Tells whether a list's identifiers ascend, in which case none can be repeated.

import parallel
import ./rule { have_ascending_ids }
import ./slices { slice_count, slice_size }
import ./terms { Recipient }

// Each identifier in this stretch is above the one before it, even if that's outside the stretch.
pub spec fn is_ascending_in(from: Int, to: Int, recipients: [Recipient]) -> Bool {
  every at in max(from, 1)..min(to, recipients.size) { recipients[at - 1].id < recipients[at].id }
}

pub inline fn ascend_in(from: Size, to: Size, recipients: [Recipient]) -> Bool {
  claim result == is_ascending_in(from, to, recipients)

  for at in max(from, 1)..min(to, recipients.size) {
    if recipients[at - 1].id >= recipients[at].id { return false }
  }

  true
}

pub fn ids_ascend(recipients: [Recipient]) -> Bool {
  claim if result { have_ascending_ids(recipients) }

  parts = parallel.filled_by(slice_count(recipients.size), k => {
    ascend_in(k * slice_size, (k + 1) * slice_size, recipients)
  })

  prove every at in 1..recipients.size {
    if parts[at / slice_size] { recipients[at - 1].id < recipients[at].id }
  }

  parts.all(ascends => ascends)
}
