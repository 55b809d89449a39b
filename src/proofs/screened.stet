part of screened

proof fn only_the_rest_are_raised(recipients: [Recipient], screen: Screen, rate: Rate) {
  claim screen.view_of(recipients).sum(each => Int(is_under_floor(each, rate)))
    == recipients.sum(each => Int(is_raised_among_the_rest(each, screen, rate)))
}

proof fn nobody_is_left_out_by_0(recipients: [Recipient], screen: Screen) {
  require screen.smallest_payment == 0
  claim screen.view_of(recipients) == recipients
  claim count_left_out(recipients, screen.first_rate, 0) == 0
  claim recipients.sum(each => screen.floor_if_out(each)) == 0
}

// Nobody who is left out gets more than their share, so the rest's rate is no lower than the first.
proof fn the_rate_never_falls(fund: Coins, recipients: [Recipient], screen: Screen, rate: Rate) {
  spec floors = recipients.sum(each => screen.floor_if_out(each))

  require is_common_rate(screen.first_rate, fund, recipients)
  require rule.uses_up(rate, fund - floors, screen.view_of(recipients))

  claim not rate.is_below(screen.first_rate)

  sum_le(
    recipients,
    each => limited_share(screen.terms_of(each), rate) + screen.floor_if_out(each) * rate.weight,
    each => limited_share(each, rate),
  )
}

proof fn a_higher_rate_pays_no_less(recipient: Recipient, low: Rate, high: Rate, coins: Int) {
  require not high.is_below(low), limited_share(recipient, low) >= coins * low.weight
  claim rounded_down(recipient, high) >= coins

  thresholds.share_never_falls(recipient, low, high)
}

pub proof fn ScreenedDivision.spares_the_rest(
  self,
  fund: Coins,
  recipients: [Recipient],
  smallest_payment: Coins,
) {
  spec first_rate = @explanation.first_rate

  require @keeps_the_rules(fund, recipients, smallest_payment)

  claim every at, each in recipients {
    if limited_share(each, first_rate) >= smallest_payment * first_rate.weight {
      @amounts[at] >= smallest_payment
    }
  } by {
    the_rate_never_falls(fund, recipients, screen_of(@explanation), @explanation.rate)
    a_higher_rate_pays_no_less(each, first_rate, @explanation.rate, smallest_payment)
  }
}
