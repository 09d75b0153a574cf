// Times each call on a fact with 60,000 ranges, and fails if one is slower than assessing the
// signups singly. Given the argument `all`, it tries cards of many other sizes too.
import scorecard { Capacity, DailyCapacity, History, Policy, Signup, Thresholds }
import ./timing { group, print_time, timed }

// Each of a fact's ranges holds `width` numbers.
data Sizes { signups: Int, facts: Int, ranges: Int, width: Int = 1, points_scale: Int = 1 }

const networks = Sizes { signups: 1_000_000, facts: 1, ranges: 60_000 }

// A call may take `allowance` times as long as assessing every signup singly.
table Call        | allowance: Int {
  assess_batch    | 1
  compare         | 2
  choose          | 1
  choose_by_day   | 1
  fit             | 1
  report_workload | 1
}

data TooSlow { calls: Int }

fn main() {
  cases: List<Sizes> = if "{Env.args().get(0) else ""}" == "all" { all_cases() } else { [networks] }

  calls = cases.sum(count_slow_calls)
  if calls > 0 { fail TooSlow { calls } }
}

// Large points take a second lookup, and values that are far apart take more bits.
fn all_cases() -> List<Sizes> {
  var cases: List<Sizes> = [networks]
  for (signups, facts) in [(400_000, 1), (40_000, 30)] {
    for ranges in [4, 16, 64, 80, 128, 160, 256, 512, 2048, 8192, 65_535] {
      if facts * (ranges + 1) > 65_536 { continue }
      for width in [1, 2_000_000_000 / ranges] {
        cases.push(Sizes { signups, facts, ranges, width, points_scale: 300 })
      }
    }
  }

  cases
}

// Two policies with different `points_for_1` have no fact in common, so comparing them shares no
// work.
fn policy_for(sizes: Sizes, points_for_1: Int) -> Policy {
  var text = ""
  for fact in 0..sizes.facts {
    text.add("f{fact}\nmissing 5\n{sizes.width - 1} or less 0\n")
    for range in 1..sizes.ranges - 1 {
      points = if range == 1 { points_for_1 } else { range % 100 * sizes.points_scale }
      text.add("{range * sizes.width} to {(range + 1) * sizes.width - 1} {points}\n")
    }

    text.add("{(sizes.ranges - 1) * sizes.width} or more 35\n")
  }

  Policy {
    card: scorecard.parse(text),
    thresholds: Thresholds { verify_from: 30, review_from: 60 },
  }
}

fn value_for(sizes: Sizes, at: Int, fact: Int) -> Int {
  7919 * (at + fact * fact) % sizes.ranges * sizes.width
}

fn history_for(sizes: Sizes) -> History {
  names = List.filled_by(sizes.facts, fact => "f{fact}")
  var history = History.new(names.map(name => name[..]))
  for at in 0..sizes.signups {
    values = List.filled_by(sizes.facts, fact => some(value_for(sizes, at, fact)))
    history.push_on(at / 10_000, values, if at % 13 == 0 { :bot } else { :customer })
  }

  history
}

// Only `assess` is timed, and the signups have their facts in the card's order, which is quickest.
fn time_singly(sizes: Sizes, policy: Policy, totals: [i32]) -> Duration {
  var signups = List.filled(group, Signup()), time = 0s
  for start in 0..sizes.signups by group {
    count = min(group, sizes.signups - start)
    for i in 0..count {
      for place, fact in policy.card.facts {
        signups[i][fact.name] = value_for(sizes, start + i, place)
      }
    }

    timed(edit time, () => {
      for i, signup in signups[..count] {
        if policy.assess(signup).score != totals[start + i] {
          panic("signup {start + i} has another score in the batch")
        }
      }
    })
  }

  time
}

fn time_call(call: Call, policy: Policy, edited: Policy, history: History) -> Duration {
  few = history.labels.size / 50
  capacity = Capacity { reviews: few, customers_checked: few }
  daily = DailyCapacity { reviews_a_day: 100, surge_days: 2, customers_checked: few }
  var time = 0s
  timed(edit time, () => {
    match call {
      :assess_batch => _ = policy.assess_batch(history.signups)
      :compare => _ = scorecard.compare(policy, edited, history)
      :choose => _ = scorecard.choose_thresholds(policy.card, history, capacity)
      :choose_by_day => _ = scorecard.choose_daily_thresholds(policy.card, history, daily)
      :fit => _ = scorecard.fit_thresholds(policy, history.signups, few)
      :report_workload => _ = scorecard.report_workload(policy, history, 100)
    }
  })

  time
}

// Other programs can only slow a run down, so this keeps each one's quickest time. It has more
// rounds if a call still seems slow.
fn count_slow_calls(sizes: Sizes) -> Int {
  (policy, edited, history) = (policy_for(sizes, 1), policy_for(sizes, 70), history_for(sizes))
  totals = policy.assess_batch(history.signups).scores.totals
  var singly = 1h, times = Map.of(Call.all, call => (call, 1h)), slow_calls = 0
  for round in 1..=10 {
    singly = min(singly, time_singly(sizes, policy, totals))
    for call in Call.all {
      times[call] = min(times[call], time_call(call, policy, edited, history))
    }

    slow_calls = times.count((call, time) => time > singly * call.allowance)
    if round >= 2 and slow_calls == 0 { break }
  }

  Console.print("{sizes}")
  print_time("singly", singly)
  for call, time in times { print_time(call.name, time) }
  slow_calls
}
