#!/bin/sh
set -e

# Releases a program that imports the package. That proves much of the package again, by stricter
# rules than hold in this folder, and without what's saved in proofs/.
package=$PWD
work=$(mktemp -d)
trap 'rm -rf "$work"' EXIT

stet new "$work/office" tool empty
cd "$work/office"
stet add "$package" office/apportion

# The program is the README's example, and a claim of its own on each of the package's calls.
sed -n '/^```stet/,/^```$/p' "$package/README.md" | grep -v '^```' > src/main.stet
cat >> src/main.stet <<'END'

pub fn pay(fund: apportion.Coins, roll: [Recipient]) -> apportion.Division {
  claim if succeeds {
    result.amounts.sum() == fund and every at, each in roll {
      each.floor <= result.amounts[at] <= each.cap
        and every k: Size { result.explanation.reason(each, k).amount == result.amounts[at] }
    }
  }

  claim if succeeds { roll.all_distinct(each => each.id) }
  claim if fails :repeated_recipient(found) {
    found.first < found.second < roll.size and roll[found.first].id == roll[found.second].id
  }

  apportion.divide(fund, roll)
}

pub fn pay_at_least(fund: apportion.Coins, roll: [Recipient], smallest: apportion.Coins)
    -> apportion.ScreenedDivision {
  claim if succeeds {
    result.amounts.sum() == fund and every at, each in roll {
      amount = result.amounts[at]
      each.floor <= amount <= each.cap
        and (amount == each.floor or amount >= smallest)
        and every k: Size { result.explanation.reason(each, k).amount == amount }
    }
  }

  claim if succeeds {
    result.explanation.raised + result.explanation.left_out <= roll.size
  }

  claim if fails apportion.TooManyLeftOut(refusal) { refusal.most < fund }

  apportion.divide_with_smallest_payment(fund, roll, smallest)
}

// This names every case and field, so it stops compiling if `divide`'s types gain one.
pub fn was_limited(fund: apportion.Coins, roll: [Recipient]) -> Bool {
  division = apportion.divide(fund, roll) catch refusal {
    return match refusal {
      :repeated_district(_) | :repeated_member(_) | :repeated_recipient(_) => false
      :floor_above_cap(_) | :fund_too_small(_) | :fund_too_large(_) => true
    }
  }

  apportion.Explanation { rate: _, raised: _, capped: _, leftover: _, cutoff: _ } =
    division.explanation
  first = roll.first() else return false
  match division.explanation.reason(first, 0).outcome {
    :raised | :capped => true
    :exact | :rounded_down | :rounded_up => false
  }
}

pub fn pay_all(fund: apportion.Coins, districts: [apportion.District]) -> apportion.Distribution {
  claim if succeeds {
    result.districts.amounts.sum() == fund and every at, amount in result.districts.amounts {
      result.members[at].amounts.sum() == amount and result.district_reason(at).amount == amount
    }
  }

  claim districts.all_distinct(each => each.id) or fails apportion.Impossible.repeated_district(_)
  claim if succeeds { districts.all_distinct(each => each.id) }
  claim if fails apportion.Impossible.fund_too_small(least) { fund < least }
  claim if succeeds {
    every at, each in districts {
      paid = result.members[at]
      every k, member in each.members {
        paid.explanation.reason(member, k).amount == paid.amounts[k]
      }
    }
  }

  apportion.divide_among_districts(fund, districts)
}

// A district's reason has to stay a Reason, so that code which takes a person's takes it too.
pub fn first_reason(paid: apportion.Distribution) -> apportion.Reason? {
  if paid.terms.is_empty() { none } else { paid.district_reason(0) }
}

pub fn pay_alike(fund: apportion.Coins, districts: [apportion.District])
    -> apportion.NationalDistribution {
  claim if succeeds { result.districts.sum(each => each.amount) == fund }
  claim if succeeds {
    every at, each in districts {
      each.floor <= result.districts[at].amount <= each.cap
        and result.members[at].amounts.sum() == result.districts[at].amount
    }
  }

  apportion.divide_at_national_rate(fund, districts)
}
END

stet release

# The example has to print what the README shows.
out/main > "$work/printed"
sed -n '/^```text/,/^```$/p' "$package/README.md" | grep -v '^```' | diff - "$work/printed"
