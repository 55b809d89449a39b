// Divides one list with a smallest payment, and explains the answer.
//
// These types stand beside the plain ones. A new field or case there would break a program that
// takes an Explanation apart, or matches every Outcome or every Impossible.

part proofs/screened

import ./division { Survey }
import ./explanation { Explanation, Outcome }
import ./queue { Priority }
import ./rate { Multiplier, Rate, Share }
import ./rounding { Division }
import ./rule {
  count_left_out, is_common_rate, is_left_out, is_under_floor, limited_share, rounded_down,
}
import ./screen { Rest, Screen }
import ./terms { Coins, Recipient }
import ./thresholds
import ./view { View }

// The amounts are in the recipients' order, with just the floor for anyone who was left out.
pub data ScreenedDivision { amounts: List<Int>, explanation: ScreenedExplanation }

pub data ScreenedExplanation {
  smallest_payment: Coins,
  first_rate: Rate,  // The rate before anyone was left out, in lowest terms.
  left_out: Size,

  // These are as in an Explanation, and are about the division among the rest.
  rate: Rate,
  raised: Size,
  capped: Size,
  leftover: Size,
  cutoff: Priority?,  // Its position is in the whole list.
}

// This stays inside the package, since its reasons are wrong for anyone who was left out.
pub fn among_the_rest(why: ScreenedExplanation) -> Explanation {
  ScreenedExplanation { rate, raised, capped, leftover, cutoff, .. } = why
  Explanation { rate, raised, capped, leftover, cutoff }
}

pub fn screen_of(why: ScreenedExplanation) -> Screen {
  Screen { smallest_payment: why.smallest_payment, first_rate: why.first_rate }
}

ScreenedExplanation is Shown {
  fn text(self) -> Text {
    if @smallest_payment == 0 { return "{among_the_rest(self)}" }

    "{among_the_rest(self)} "
      + "Left out by the smallest payment: {@left_out}, at a first rate of {@first_rate}."
  }
}

// Someone who was left out has no outcome, and their share is at the first rate.
pub data ScreenedReason { amount: Coins, outcome: Outcome?, share: Share, rate: Rate }

ScreenedReason is Shown {
  fn text(self) -> Text {
    phrase = @outcome?.phrase
      else if @amount == 0 {
        "left out by the smallest payment"
      } else {
        "left out by the smallest payment, and paid only the floor"
      }

    explanation.sentence(@amount, @share, @rate, phrase)
  }
}

// Works out the amount of someone in the list that was divided, whatever `position` is.
pub fn ScreenedExplanation.reason(self, recipient: Recipient, position: Size) -> ScreenedReason {
  spec plain = among_the_rest(self).reason(recipient, position)

  claim result.share.is_of(recipient.weight, result.rate)
  claim if is_left_out(recipient, @first_rate, @smallest_payment) {
    result.amount == recipient.floor and result.outcome is none and result.rate == @first_rate
  } else {
    result.amount == plain.amount and result.outcome == plain.outcome and result.rate == @rate
  }

  if screen_of(self).leaves_out(recipient) {
    share = Multiplier(@first_rate).times(recipient.weight)
    return ScreenedReason { amount: recipient.floor, outcome: none, share, rate: @first_rate }
  }

  why = among_the_rest(self).reason(recipient, position)
  ScreenedReason { amount: why.amount, outcome: why.outcome, share: why.share, rate: why.rate }
}

// Those who weren't left out can take only `most`, and more than that remains of the fund once the
// others have their floors. Another fund may leave out other people, and so have another `most`.
pub data TooManyLeftOut { left_out: Size, most: i128 }

TooManyLeftOut is Shown {
  fn text(self) -> Text {
    "the smallest payment leaves out {@left_out}, and the rest can take at most {@most}"
  }
}

pub spec fn TooManyLeftOut.is_true_of(
  self,
  fund: Int,
  recipients: [Recipient],
  smallest_payment: Int,
) -> Bool {
  fund > @most and any first_rate: Rate {
    floors = recipients.sum(each => {
      if is_left_out(each, first_rate, smallest_payment) { each.floor } else { 0 }
    })

    is_common_rate(first_rate, fund, recipients)
      and fund - floors > @most
      and @left_out == count_left_out(recipients, first_rate, smallest_payment)
      and @most == recipients.sum(each => {
        if is_left_out(each, first_rate, smallest_payment) { 0 } else { each.most() }
      })
  }
}

spec fn is_raised_among_the_rest(recipient: Recipient, screen: Screen, rate: Rate) -> Bool {
  is_under_floor(recipient, rate)
    and not is_left_out(recipient, screen.first_rate, screen.smallest_payment)
}

pub spec fn ScreenedDivision.keeps_the_rules(
  self,
  fund: Int,
  recipients: [Recipient],
  smallest_payment: Int,
) -> Bool {
  ScreenedExplanation { first_rate, rate, .. } = @explanation
  screen = screen_of(@explanation)
  seen = screen.view_of(recipients)

  // Through the screen, those who are left out seem to be raised to their floors.
  raised = Size.of(seen.sum(each => Int(is_under_floor(each, rate)))) else return false
  as_seen = Division {
    amounts: @amounts,
    explanation: Explanation { ..among_the_rest(@explanation), raised },
  }

  @explanation.smallest_payment == smallest_payment
    and is_common_rate(first_rate, fund, recipients)
    and @explanation.left_out == count_left_out(recipients, first_rate, smallest_payment)
    and @explanation.raised
      == recipients.sum(each => Int(is_raised_among_the_rest(each, screen, rate)))
    and as_seen.keeps_the_rules(fund, seen)
}

pub fn divide(
  fund: Coins,
  recipients: [Recipient],
  smallest_payment: Coins,
  take survey: Survey,
) -> ScreenedDivision fails TooManyLeftOut {
  require survey.capacity.least <= fund <= survey.capacity.most
  proved require survey.is_of(recipients), rule.have_distinct_ids(recipients)
  claim if fails TooManyLeftOut(refusal) { refusal.is_true_of(fund, recipients, smallest_payment) }
  claim if succeeds { result.keeps_the_rules(fund, recipients, smallest_payment) }

  if smallest_payment == 0 {
    plain = survey.divide(fund, View(recipients))
    proof plain.fairness_keeps_the_rules(fund, recipients)
    return explained(plain, Screen { smallest_payment, first_rate: plain.explanation.rate }, 0)
  }

  screen = Screen { smallest_payment, first_rate: survey.rate(fund, recipients) }
  rest = survey.leave_out(recipients, screen)
  if fund - rest.floors > rest.most {
    fail TooManyLeftOut { left_out: rest.left_out, most: rest.most }
  }

  var paid = survey.divide(fund, View { recipients, screen })
  proof paid.fairness_keeps_the_rules(fund, screen.view_of(recipients))

  // Those who were left out have been raised to their floors, but don't count as raised.
  proof floors_seem_raised(recipients, screen, rest, paid.explanation.rate)
  paid.explanation.raised -= rest.with_floors
  explained(paid, screen, rest.left_out)
}

fn explained(take rest: Division, screen: Screen, left_out: Size) -> ScreenedDivision {
  Screen { smallest_payment, first_rate } = screen
  Explanation { rate, raised, capped, leftover, cutoff } = rest.explanation
  ScreenedDivision {
    amounts: take rest.amounts,
    explanation: ScreenedExplanation {
      smallest_payment,
      first_rate,
      left_out,
      rate,
      raised,
      capped,
      leftover,
      cutoff,
    },
  }
}
