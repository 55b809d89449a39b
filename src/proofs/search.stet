part of search

// Within its bracket, a search pays what the line and the recipients that it was made from do.
spec fn Search.stands_for(self, line: Line, recipients: [Recipient]) -> Bool {
  is_rising(@settled, @pending) and every rate: Rate {
    if @bracket.has(rate) {
      @settled.at(rate) + spent(@pending, rate) == line.at(rate) + spent(recipients, rate)
    }
  }
}

spec fn picked(recipients: [Recipient], offsets: [u16]) -> [Recipient] {
  offsets.map(offset => recipients.get(offset) else Recipient { id: 0, weight: 0 })
}

spec fn Part.stands_for(self, recipients: [Recipient], bracket: Bracket) -> Bool {
  pending = picked(recipients, @offsets)
  is_rising(@settled, pending) and every rate: Rate {
    if bracket.has(rate) {
      @settled.at(rate) + spent(pending, rate) == spent(recipients, rate)
    }
  }
}

spec fn are_parts_of(parts: [Part], recipients: [Recipient], bracket: Bracket) -> Bool {
  parts.size == recipients.size.ceil_div(slice_size)
    and every k, part in parts { part.stands_for(piece(recipients, k, slice_size), bracket) }
}

// The search's bracket holds its answer, which is also the answer for this line and these
// recipients.
spec fn Search.leads_to(self, fund: Coins, line: Line, recipients: [Recipient]) -> Bool {
  @bracket.holds(fund, @settled, @pending) and every rate: Rate {
    if is_answer(rate, fund, @settled, @pending) { is_answer(rate, fund, line, recipients) }
  }
}

proof fn Search.is_on_course(self, fund: Coins, line: Line, recipients: [Recipient]) {
  claim if is_rising(line, recipients)
      and @stands_for(line, recipients)
      and (@bracket.holds(fund, line, recipients) or @bracket.holds(fund, @settled, @pending)) {
    @leads_to(fund, line, recipients)
  } by {
    settling_keeps_the_answer(@bracket, fund, line, recipients, @settled, @pending)
  }
}
