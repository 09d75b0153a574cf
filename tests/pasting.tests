// A card that has been through chat, email or a wiki has to mean what it shows.
import ./helpers { assessed, card_of, usual_policy }

// Gives the printed assessment, or the printed refusal.
pub fn outcome(text: Str, values: [(Str, Int?)]) -> Text {
  card = card_of(text) catch e { return "{e}" }
  "{assessed(usual_policy(card), values.map(it => it.0), values.map(it => it.1))}"
}

test "a no-break space after a name isn't part of it" {
  expect outcome("a\u{a0} # note / any 30 / missing 4", [("a", 1)])
    == "verify, score 30: a any (+30)"
  expect outcome("a / any 30 / missing 4 / a\u{a0} / any 1 / missing 0", [("a", 1)])
    == "line 4: this fact is already in the card"
}

test "a comment that's indented with no-break spaces isn't a fact" {
  expect outcome("a / any 30 / \u{a0}\u{a0}# note / missing 4", [("a", none)])
    == "accept, score 4: a missing (+4)"
}

const readme_card = """
  form_seconds
    2 or less    +40  # Nobody types this fast.
    3 to 9       +15
    10 or more     0
    missing      +20

  recent_attempts
    0 or less     -5
    1              0
    2 or more    +30
    missing       +5
  """

test "a card may have another kind of space throughout" {
  text = readme_card.replace("\n\n", "\n \n").replace(" ", each("\u{a0}", "\u{202f}", "\u{3000}"))
  expect outcome(text, [("form_seconds", none), ("recent_attempts", 4)])
    == "verify, score 50: recent_attempts 2 or more (+30), form_seconds missing (+20)"
}

test "a space never groups a number's digits" {
  expect outcome("a / any 1{each(" ", "\u{202f}")}000 / missing 0", [("a", 1)])
    == "line 2: write a range as 2 or less, 3 to 9, 10, 11 or more, any or missing"
}

fn invisible(line: Int, code: Str) -> Text { "line {line}: remove the invisible character {code}" }

test "a zero-width space after a name is refused" {
  expect outcome("a\u{200b} / any 30 / missing 4", [("a", 1)]) == invisible(1, "U+200B")
  expect outcome("a / any 30 / missing 4 / a\u{200b} / any 1 / missing 0", [("a", 1)])
    == invisible(4, "U+200B")
}

test "only the very start may have a byte order mark" {
  (first, second) = ("\u{feff}a / any 30 / missing 4", "b / any 1 / missing 0")
  values: [(Str, Int?)] = [("a", 1), ("b", 1)]
  expect outcome("{first} / {second}", values) == "verify, score 31: a any (+30), b any (+1)"
  expect outcome("{first} / \u{feff}{second}", values) == invisible(4, "U+FEFF")
  expect outcome("{each("\u{feff}", " ")}{first}", values) == invisible(1, "U+FEFF")
}

test "an invisible character comes first on its line, but after an earlier line's mistake" {
  expect outcome("a / any 30 / b\u{ad}\u{200b} / any 1 / missing 0", []) == invisible(3, "U+00AD")
  expect outcome("a / any lots / b\u{200b}", [])
    == "line 2: a row has to end with its points, a whole number from -32,768 to 32,767"
}

test "a comment may hold invisible characters" {
  expect outcome("durée # \u{200b}\u{7} / any 30 / missing 4", [("durée", 1)])
    == "verify, score 30: durée any (+30)"
  expect outcome("durée \u{7}# \u{200b} / any 30 / missing 4", [("durée", 1)])
    == invisible(1, "U+0007")
}
