// Divides one list with a smallest payment, and explains the answer.
//
// These types stand beside the plain ones. A new field or case there would break a program that
// takes an Explanation apart, or matches every Outcome or every Impossible.

part proofs/screened

import ./division { Survey }
import ./explanation { Explanation, Outcome }
import ./queue { Priority }
import ./rate { Multiplier, Rate, Share, compare_products }
import ./rounding { Division }
import ./rule {
  count_left_out, is_common_rate, is_left_out, is_under_floor, limited_share, rounded_down,
}
import ./screen { Partition, Screen }
import ./slices { read_ahead, slice_size }
import ./terms { Coins, Recipient }
import ./thresholds
import ./view { View }

// The amounts are in the recipients' order, with just the floor for anyone who was left out.
pub data ScreenedDivision { amounts: List<Int>, explanation: ScreenedExplanation }

pub data ScreenedExplanation {
  smallest_payment: Coins,
  first_rate: Rate,  // The rate before anyone was left out, in lowest terms.
  left_out: Size,

  // These are as in an Explanation, and are about the division among the rest.
  rate: Rate,
  raised: Size,
  capped: Size,
  leftover: Size,
  cutoff: Priority?,  // Its position is in the whole list.
}

// This stays inside the package, since its reasons are wrong for anyone who was left out.
pub fn among_the_rest(why: ScreenedExplanation) -> Explanation {
  ScreenedExplanation { rate, raised, capped, leftover, cutoff, .. } = why
  Explanation { rate, raised, capped, leftover, cutoff }
}

pub spec fn screen_of(why: ScreenedExplanation) -> Screen {
  Screen(why.smallest_payment, why.first_rate)
}

ScreenedExplanation is Shown {
  fn text(self) -> Text {
    if @smallest_payment == 0 { return "{among_the_rest(self)}" }

    "{among_the_rest(self)} "
      + "Left out by the smallest payment: {@left_out}, at a first rate of {@first_rate}."
  }
}

// Someone who was left out has no outcome, and their share is at the first rate.
pub data ScreenedReason { amount: Coins, outcome: Outcome?, share: Share, rate: Rate }

ScreenedReason is Shown {
  fn text(self) -> Text {
    phrase = @outcome?.phrase
      else if @amount == 0 {
        "left out by the smallest payment"
      } else {
        "left out by the smallest payment, and paid only the floor"
      }

    explanation.sentence(@amount, @share, @rate, phrase)
  }
}

// Works out the amount of someone in the list that was divided, whatever `position` is.
pub fn ScreenedExplanation.reason(self, recipient: Recipient, position: Size) -> ScreenedReason {
  spec plain = among_the_rest(self).reason(recipient, position)

  claim result.share.is_of(recipient.weight, result.rate)
  claim if is_left_out(recipient, @first_rate, @smallest_payment) {
    result.amount == recipient.floor and result.outcome is none and result.rate == @first_rate
  } else {
    result.amount == plain.amount and result.outcome == plain.outcome and result.rate == @rate
  }

  if was_left_out(recipient, self) {
    share = Multiplier(@first_rate).times(recipient.weight)
    return ScreenedReason { amount: recipient.floor, outcome: none, share, rate: @first_rate }
  }

  why = among_the_rest(self).reason(recipient, position)
  ScreenedReason { amount: why.amount, outcome: why.outcome, share: why.share, rate: why.rate }
}

// For one person, multiplying is faster than making a Screen, and most rates need only 128 bits.
inline fn was_left_out(recipient: Recipient, why: ScreenedExplanation) -> Bool {
  claim result == is_left_out(recipient, why.first_rate, why.smallest_payment)

  (rate, smallest) = (why.first_rate, why.smallest_payment)
  is_light = if Int.of(rate.weight) is some(narrow) {
    i128(recipient.weight) * rate.coins < i128(smallest) * narrow
  } else {
    compare_products(recipient.weight, rate.coins, smallest, rate.weight) < 0
  }

  (recipient.floor < smallest) & (is_light | (recipient.cap < smallest))
}

// Those who weren't left out can take only `most`, and more than that remains of the fund once the
// others have their floors. Another fund may leave out other people, and so have another `most`.
pub data TooManyLeftOut { left_out: Size, most: i128 }

TooManyLeftOut is Shown {
  fn text(self) -> Text {
    "the smallest payment leaves out {@left_out}, and the rest can take at most {@most}"
  }
}

pub spec fn TooManyLeftOut.is_true_of(
  self,
  fund: Int,
  recipients: [Recipient],
  smallest_payment: Int,
) -> Bool {
  fund > @most and any screen: Screen {
    screen.smallest_payment == smallest_payment
      and is_common_rate(screen.first_rate, fund, recipients)
      and @left_out == count_left_out(recipients, screen.first_rate, smallest_payment)
      and @most == recipients.sum(each => screen.most_if_in(each))
      and fund - recipients.sum(each => screen.floor_if_out(each)) > @most
  }
}

spec fn is_raised_among_the_rest(recipient: Recipient, screen: Screen, rate: Rate) -> Bool {
  is_under_floor(recipient, rate)
    and not is_left_out(recipient, screen.first_rate, screen.smallest_payment)
}

// Those who are left out have their floors, and the rest have divided what remains of the fund. The
// count of those raised follows from that, but callers' proofs need it said of the whole list.
pub spec fn ScreenedDivision.keeps_the_rules(
  self,
  fund: Int,
  recipients: [Recipient],
  smallest_payment: Int,
) -> Bool {
  screen = screen_of(@explanation)
  floors = recipients.sum(each => screen.floor_if_out(each))
  screen.smallest_payment == smallest_payment
    and is_common_rate(screen.first_rate, fund, recipients)
    and @explanation.left_out == count_left_out(recipients, screen.first_rate, smallest_payment)
    and @explanation.raised
      == recipients.sum(each => Int(is_raised_among_the_rest(each, screen, @explanation.rate)))
    and @amounts.size == recipients.size
    and @amounts.sum() == fund
    and (every at, each in recipients { each.floor <= @amounts[at] <= each.cap })
    and any rest: Division {
      rest.explanation == among_the_rest(@explanation)
        and rest.keeps_the_rules(fund - floors, screen.view_of(recipients))
        and every at, each in recipients {
          @amounts[at] == rest.amounts[at] + screen.floor_if_out(each)
        }
    }
}

pub fn divide(
  fund: Coins,
  recipients: [Recipient],
  smallest_payment: Coins,
  take survey: Survey,
) -> ScreenedDivision fails TooManyLeftOut {
  require survey.capacity.least <= fund <= survey.capacity.most
  proved require survey.is_of(recipients), rule.have_distinct_ids(recipients)
  claim if fails TooManyLeftOut(refusal) {
    refusal.left_out > 0 and refusal.is_true_of(fund, recipients, smallest_payment)
  }

  claim if succeeds { result.keeps_the_rules(fund, recipients, smallest_payment) }

  // Nobody can be left out, so one search will do.
  if smallest_payment == 0 {
    plain = survey.divide(fund, View(recipients))
    proof plain.fairness_keeps_the_rules(fund, recipients)
    proof nobody_is_left_out_by_0(recipients, Screen(0, plain.explanation.rate))
    proof only_the_rest_are_raised(
      recipients,
      Screen(0, plain.explanation.rate),
      plain.explanation.rate,
    )
    return explained(plain, smallest_payment, plain.explanation.rate, 0)
  }

  screen = Screen(smallest_payment, survey.rate(fund, recipients))
  Partition { left_out, floors, most } = survey.leave_out(recipients, screen)
  remaining = Int(fund - floors)
  if remaining > most { fail TooManyLeftOut { left_out, most } }

  var paid = survey.divide(remaining, View { recipients, screen })
  proof paid.fairness_keeps_the_rules(remaining, screen.view_of(recipients))
  proof only_the_rest_are_raised(recipients, screen, paid.explanation.rate)
  spec rest = paid
  if floors > 0 { raise_to_floors(edit paid.amounts, recipients) }
  prove every at, each in recipients {
    paid.amounts[at] == rest.amounts[at] + screen.floor_if_out(each)
  }

  prove paid.amounts.sum() == fund
  explained(paid, smallest_payment, screen.first_rate, left_out)
}

// Those who were left out have nothing so far, and the rest have their floors already.
fn raise_to_floors(edit amounts: [Int], recipients: [Recipient]) {
  require amounts.size == recipients.size
  claim every at, each in recipients { amounts[at] == max((old amounts)[at], each.floor) }

  amounts.parallel_chunks(slice_size, (start, edit slice) => {
    for at, edit amount in slice {
      read_ahead(recipients, start + at)
      amount = max(amount, recipients[start + at].floor)
    }
  })
}

fn explained(
  take rest: Division,
  smallest_payment: Coins,
  first_rate: Rate,
  left_out: Size,
) -> ScreenedDivision {
  Explanation { rate, raised, capped, leftover, cutoff } = rest.explanation
  ScreenedDivision {
    amounts: take rest.amounts,
    explanation: ScreenedExplanation {
      smallest_payment,
      first_rate,
      left_out,
      rate,
      raised,
      capped,
      leftover,
      cutoff,
    },
  }
}
