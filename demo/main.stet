// Chooses thresholds from a month of signups, assesses new ones, and tries a rule change.
import random
import scorecard { Capacity, History, Policy, Signup }
import ./made_up

const card_text: Str = embed "signups.card"

const proposed_rule = """
  pasted_fields
    2 or less    0
    3 or more  +20
    missing      0
  """

fn last_month() -> History {
  var history = History.new(made_up.names), rng = random.new(1)
  for _ in 0..100_000 {
    (values, label) = made_up.signup(edit rng)
    history.push(values, label)
  }

  history
}

fn chosen_policy(text: Str, history: History) -> Policy {
  // The team can review 50 signups a day, and will ask about 2% of its customers for more.
  capacity = Capacity { reviews: 30 * 50, customers_checked: 2000 }
  card = scorecard.parse(text)
  thresholds = scorecard.choose_thresholds(card, history, capacity)
  Console.print(
    "Verify from {shown(thresholds.verify_from)}, and review from {shown(thresholds.review_from)}."
  )
  Policy { card, thresholds }
}

fn shown(threshold: Int?) -> Text {
  if threshold is some(score) { "{score} points" } else { "no score" }
}

fn new_signup(seconds: Int?, attempts: Int?, domain_days: Int?, moves: Int?) -> Signup {
  Map.of_pairs([
    ("form_seconds", seconds),
    ("recent_attempts", attempts),
    ("email_domain_days", domain_days),
    ("pointer_moves", moves),
  ])
}

fn main() {
  history = last_month()
  current = chosen_policy(card_text, history)

  Console.print("\nThree new signups:")
  Console.print("{current.assess(new_signup(48, 0, 5000, none))}")
  Console.print("{current.assess(new_signup(none, 4, 90, 0))}")
  Console.print("{current.assess(new_signup(1, 14, 2, 0))}")

  Console.print("\nWith points for pasted fields:")
  proposed = chosen_policy(card_text + proposed_rule, history)
  impact = scorecard.compare(current, proposed, history)
  Console.print("\n{impact}")

  if impact.changes.first_where(change => change.label == :customer and change.before == :accept)
      is some(change) {
    Console.print("\nOne customer who would now be stopped is signup {change.at}:")
    Console.print("before: {impact.before.get(change.at)}")
    Console.print("after:  {impact.after.get(change.at)}")
  }
}
