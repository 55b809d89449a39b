// Divides one list with a smallest payment, and explains the answer.
//
// These types stand beside the plain ones. A new field or case there would break a program that
// takes an Explanation apart, or matches every Outcome or every Impossible.

part proofs/screened

import ./division { Survey }
import ./explanation { Explanation, Outcome }
import ./portion { Priority }
import ./rate { Multiplier, Rate, Share }
import ./rounding { Division }
import ./rule { count_left_out, is_common_rate, is_left_out, limited_share, rounded_down }
import ./screen { Screen }
import ./search
import ./terms { Coins, Recipient }

// The amounts are in the recipients' order, with a 0 for anyone who was left out.
pub data ScreenedDivision { amounts: List<Int>, explanation: ScreenedExplanation }

pub data ScreenedExplanation {
  smallest_payment: Coins,
  first_rate: Rate,  // The rate before anyone was left out, in lowest terms.
  left_out: Size,

  // These are as in an Explanation, and are about the division among the rest.
  rate: Rate,
  raised: Size,
  capped: Size,
  leftover: Size,
  cutoff: Priority?,  // Its position is in the whole list.
}

// This stays inside the package, since its reasons are wrong for anyone who was left out.
pub fn among_the_rest(why: ScreenedExplanation) -> Explanation {
  ScreenedExplanation { rate, raised, capped, leftover, cutoff, .. } = why
  Explanation { rate, raised, capped, leftover, cutoff }
}

pub fn screen_of(why: ScreenedExplanation) -> Screen {
  Screen { smallest_payment: why.smallest_payment, first_rate: why.first_rate }
}

ScreenedExplanation is Shown {
  fn text(self) -> Text {
    if @smallest_payment == 0 { return "{among_the_rest(self)}" }

    "{among_the_rest(self)} "
      + "Left out by the smallest payment: {@left_out}, at a first rate of {@first_rate}."
  }
}

// Someone who was left out has no outcome, and their share is at the first rate.
pub data ScreenedReason { amount: Coins, outcome: Outcome?, share: Share, rate: Rate }

ScreenedReason is Shown {
  fn text(self) -> Text {
    phrase = @outcome?.phrase else "left out by the smallest payment"
    explanation.sentence(@amount, @share, @rate, phrase)
  }
}

// Works out the amount of the recipient who was at `position` in the list that was divided.
pub fn ScreenedExplanation.reason(self, recipient: Recipient, position: Size) -> ScreenedReason {
  spec plain = among_the_rest(self).reason(recipient, position)

  claim result.share.is_of(recipient.weight, result.rate)
  claim if is_left_out(recipient, @first_rate, @smallest_payment) {
    result.amount == 0 and result.outcome is none and result.rate == @first_rate
  } else {
    result.amount == plain.amount and result.outcome == plain.outcome and result.rate == @rate
  }

  if screen_of(self).leaves_out(recipient) {
    share = Multiplier(@first_rate).times(recipient.weight)
    return ScreenedReason { amount: 0, outcome: none, share, rate: @first_rate }
  }

  why = among_the_rest(self).reason(recipient, position)
  ScreenedReason { amount: why.amount, outcome: why.outcome, share: why.share, rate: why.rate }
}

// Those who weren't left out can take only `most`, which is less than the fund.
pub data TooManyLeftOut { left_out: Size, most: i128 }

TooManyLeftOut is Shown {
  fn text(self) -> Text {
    "the smallest payment leaves out {@left_out}, and the rest can take at most {@most}"
  }
}

pub spec fn TooManyLeftOut.is_true_of(
  self,
  fund: Int,
  recipients: [Recipient],
  smallest_payment: Int,
) -> Bool {
  fund > @most and any first_rate: Rate {
    is_common_rate(first_rate, fund, recipients)
      and @left_out == count_left_out(recipients, first_rate, smallest_payment)
      and @most == recipients.sum(each => {
        if is_left_out(each, first_rate, smallest_payment) { 0 } else { each.most() }
      })
  }
}

pub spec fn ScreenedDivision.keeps_the_rules(
  self,
  fund: Int,
  recipients: [Recipient],
  smallest_payment: Int,
) -> Bool {
  rest = Division { amounts: @amounts, explanation: among_the_rest(@explanation) }
  @explanation.smallest_payment == smallest_payment
    and is_common_rate(@explanation.first_rate, fund, recipients)
    and @explanation.left_out
      == count_left_out(recipients, @explanation.first_rate, smallest_payment)
    and rest.keeps_the_rules(fund, screen_of(@explanation).view_of(recipients))
}

pub fn divide(
  fund: Coins,
  recipients: [Recipient],
  smallest_payment: Coins,
  take survey: Survey,
) -> ScreenedDivision fails TooManyLeftOut {
  require survey.capacity.least <= fund <= survey.capacity.most
  proved require survey.is_of(recipients)
  claim if fails TooManyLeftOut(refusal) { refusal.is_true_of(fund, recipients, smallest_payment) }
  claim if succeeds { result.keeps_the_rules(fund, recipients, smallest_payment) }

  if smallest_payment == 0 {
    plain = survey.divide(fund, recipients)
    proof plain.fairness_keeps_the_rules(fund, recipients)
    return explained(plain, Screen { smallest_payment, first_rate: plain.explanation.rate }, 0)
  }

  screen = Screen { smallest_payment, first_rate: survey.rate(fund, recipients) }
  left_out = survey.leave_out(recipients, screen)
  if fund > survey.capacity.most { fail TooManyLeftOut { left_out, most: survey.capacity.most } }

  rest = survey.divide(fund, recipients, screen)
  proof rest.fairness_keeps_the_rules(fund, screen.view_of(recipients))
  explained(rest, screen, left_out)
}

fn explained(take rest: Division, screen: Screen, left_out: Size) -> ScreenedDivision {
  Screen { smallest_payment, first_rate } = screen
  Explanation { rate, raised, capped, leftover, cutoff } = rest.explanation
  ScreenedDivision {
    amounts: take rest.amounts,
    explanation: ScreenedExplanation {
      smallest_payment,
      first_rate,
      left_out,
      rate,
      raised,
      capped,
      leftover,
      cutoff,
    },
  }
}
