part of selection

// How many contenders have this digit or a larger one.
spec fn reaching(groups: [List<Contender>], digit: Int) -> Int {
  groups.sum(group => group.count(contender => contender.digit >= digit))
}

spec fn having(group: [Contender], digit: Int) -> Int {
  group.count(contender => contender.digit == digit)
}

spec fn is_histogram_of(counts: Histogram, groups: [List<Contender>]) -> Bool {
  every digit in 0..digit_count { counts[digit] == groups.sum(group => having(group, digit)) }
}

proof fn reaching_steps_down(groups: [List<Contender>], digit: Int) {
  claim reaching(groups, digit)
    == reaching(groups, digit + 1) + groups.sum(group => having(group, digit))

  prove every group in groups {
    group.count(each => each.digit >= digit)
      == group.count(each => each.digit >= digit + 1) + having(group, digit)
  }
}
