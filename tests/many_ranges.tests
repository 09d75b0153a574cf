// A fact may have thousands of ranges, such as networks or postcodes.
import scorecard { Change, History, Policy, Signup, Thresholds }
import ./helpers { usual_policy }

const signup_count = 1_000_000

fn network_policy(points_for_7: Int) -> Policy {
  var text = "network\n0 or less 0\n"
  for number in 1..=59_998 {
    text.add("{number} {if number == 7 { points_for_7 } else { number % 100 }}\n")
  }

  usual_policy(scorecard.parse(text + "59999 or more +35\nmissing +5"))
}

fn network_of(at: Int) -> Int { 7919 * at % 60_000 }

fn customers() -> History {
  var history = History.new(["network"])
  for at in 0..signup_count { history.push([network_of(at)], :customer) }
  history
}

test "a million signups are assessed on 60,000 ranges, each as it is by itself" {
  policy = network_policy(7)
  assessments = policy.assess_batch(customers().signups)
  decisions = List.filled_by(signup_count, at => assessments.decision(at))
  expect assessments.scores.totals.sum(score => Int(score)) == 49_498_912
  expect decisions.count(it => it == :verify) == 300_017
  expect decisions.count(it => it == :review) == 399_983
  expect "{assessments.get(1)}" == "accept, score 19: network 7919 (+19)"

  var signup = Signup()
  for at in 0..signup_count {
    signup["network"] = network_of(at)
    expect assessments.get(at) == policy.assess(signup)
  }
}

test "a change to one of 60,000 ranges is reported for just its signups" {
  impact = scorecard.compare(network_policy(7), network_policy(70), customers())
  expect impact.changes == List.filled_by(17, i => {
    Change { at: 23_753 + 60_000 * i, label: :customer, before: :accept, after: :review }
  })
}
