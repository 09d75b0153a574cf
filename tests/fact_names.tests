// A fact's name is read whole, or else refused with advice that fits.
import ./pasting { outcome }

const retries_rows = "2 or less 0 / 3 or more +40 / missing 0"

fn hash_advice(line: Int) -> Text {
  "line {line}: a fact's name can't hold a #. Put a space before a comment"
}

test "a # can't cut a name short, and so score another fact" {
  expect outcome("retries#24h / {retries_rows}", [("retries", 0), ("retries#24h", 9)])
    == hash_advice(1)
}

test "a comment may follow a name after any space" {
  expect outcome("retries{each(" ", "\t", "\u{a0}")}#24h / {retries_rows}", [("retries", 9)])
    == "verify, score 40: retries 3 or more (+40)"
}

test "a # needs no space before it on any other line" {
  expect outcome("a / any 30#note / #note / missing 4#", [("a", 1)])
    == "verify, score 30: a any (+30)"
}

test "a # in a name comes before a repeated fact, and before an invisible character after it" {
  expect outcome("a / any 1 / missing 0 / a# / any 1 / missing 0", []) == hash_advice(4)
  expect outcome("a#\u{200b} / any 1 / missing 0", []) == hash_advice(1)
}

test "a # in a name comes after an unfinished fact, and after an invisible character before it" {
  expect outcome("a / any 1 / b#c / any 1 / missing 0", [])
    == "line 1: this fact needs a row that gives its points when it's missing"
  expect outcome("a\u{200b}#c / any 1 / missing 0", [])
    == "line 1: remove the invisible character U+200B"
}

fn name_advice(line: Int) -> Text {
  "line {line}: a fact's name can't start with a digit or a sign, or be any or missing"
}

test "a word that can't be a name is told so, where only a name could come" {
  word = each("2fa_enabled", "-x", "+x", "7", "any", "missing", "2fa#x")
  expect outcome("{word} / any 1 / missing 0", []) == name_advice(1)
  expect outcome("a / any 1 / missing 0 / {word} / any 1 / missing 0", []) == name_advice(4)
}

test "an invisible character comes before that advice" {
  expect outcome("2fa\u{200b} / any 1 / missing 0", [])
    == "line 1: remove the invisible character U+200B"
}

test "a word where a row could come is told about its points" {
  expect outcome(each("a / 2 or less 0 / 3+ / missing 0", "a / any 1 / missing"), [])
    == "line 3: a row has to end with its points, a whole number from -32,768 to 32,767"
}

test "a whole row before the first name is told where it goes" {
  expect outcome("any 1 / missing 0", [])
    == "line 1: a row has to come after a fact's name, which is one word on its own line"
}
