// Made-up signups, in place of the ones that an app would read from its database.
import random { Rng }
import scorecard { Label }

pub const names: [Str] = [
  "form_seconds", "recent_attempts", "email_domain_days", "pointer_moves", "pasted_fields",
]

// Some bots imitate people in places, and some customers look like bots in places.
pub fn signup(edit rng: Rng) -> ([Int?; 5], Label) {
  label: Label = if rng.chance(0.08) { :bot } else { :customer }
  oddness = if label == :bot { 0.65 } else { 0.06 }
  values = [
    fact(edit rng, oddness, (8, 200), (0, 5)),
    fact(edit rng, oddness, (0, 2), (2, 20)),
    fact(edit rng, oddness, (300, 9000), (0, 15)),
    fact(edit rng, oddness, (5, 300), (0, 2)),
    fact(edit rng, oddness, (0, 2), (3, 5)),
  ]

  (values, label)
}

fn fact(edit rng: Rng, oddness: F64, usual: (Int, Int), odd: (Int, Int)) -> Int? {
  if rng.chance(0.05) { return none }
  (low, high) = if rng.chance(oddness) { odd } else { usual }
  rng.between(low, high)
}
