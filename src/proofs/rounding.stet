part of rounding

// This ignores the limits, since nobody who is at one contends.
spec fn priority_of(recipient: Recipient, position: Size, rate: Rate) -> Priority {
  Priority { remainder: recipient.weight * rate.coins % rate.weight, id: recipient.id, position }
}

spec fn keys_of(recipients: [Recipient], rate: Rate) -> List<SortKey> {
  opaque

  require recipients.size <= 1 << 48
  claim result.size == recipients.size
  claim every at, recipient in recipients { result[at] == priority_of(recipient, at, rate).key() }

  last = recipients.last() else return []
  keys_of(recipients[..recipients.size - 1], rate)
    + [priority_of(last, recipients.size - 1, rate).key()]
}
