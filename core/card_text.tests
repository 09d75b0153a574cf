const sample = """
  # Reviewed in March.
  form_seconds
    2 or less    +40  # Nobody types this fast.
    3 to 9        15
    10             1
    11 or more    -5
    missing      +20

  referrer
    missing       +3
    any            0
  """

fn rows_of(card: Card) -> List<Text> {
  card.facts.map(fact => {
    bands = fact.bands.map(band => "{band.range}={band.points}").join(", ")
    "{fact.name}: {bands}, missing={fact.missing_points}"
  })
}

test "every kind of row is read" {
  expect rows_of(parse(sample)) == [
    "form_seconds: 2 or less=40, 3 to 9=15, 10=1, 11 or more=-5, missing=20",
    "referrer: any=0, missing=3",
  ]
}

test "a byte order mark, tabs and Windows line endings change nothing" {
  expect parse("\u{feff}" + sample.replace("\n", "\r\n").replace("  ", "\t")) == parse(sample)
}

test "a form feed is a space" { expect parse(sample.replace(" ", "\u{c}")) == parse(sample) }

test "a comment that ends with a carriage return doesn't hide the fact below it" {
  card = parse(sample + "\n# Added in May.\rpastes\r  any +20\r  missing 0\r")
  expect card.facts.map(fact => fact.name) == ["form_seconds", "referrer", "pastes"]
}

// Each ; stands for a new line.
fn refusal(text: Str) -> (Int, Mistake)? {
  _ = parse(text.replace(";", "\n")) catch e { return (e.line, e.mistake) }
  none
}

test refusal {
  ""                           => (1, :no_facts)
  "# only a comment"           => (1, :no_facts)
  ";any 1"                     => (2, :row_before_fact)
  "a;any 1;missing 1;a"        => (4, :repeated_fact)
  "a;under 3 1"                => (2, :bad_range)
  "a;2.5 or less 1"            => (2, :bad_range)
  "a;7"                        => (2, :bad_range)
  "a;2000000001 or less 1"     => (2, :edge_out_of_range)
  "a;-2000000001 or less 1"    => (2, :edge_out_of_range)
  "a;0 or less 1;5 to 1 1"     => (3, :backward_range)
  "a;missing"                  => (2, :bad_points)
  "a;3 or less"                => (2, :bad_points)
  "a;any 32768"                => (2, :bad_points)
  "a;any -32769"               => (2, :bad_points)
  "a;0 to 5 1"                 => (2, :gap)
  "a;0 or less 1;2 or more 1"  => (3, :gap)
  "a;0 or less 1;0 or more 1"  => (3, :overlap)
  "a;any 1;any 1"              => (3, :overlap)
  "a;0 or less 1;missing 1;b"  => (1, :no_highest_range)
  "a;missing 1"                => (1, :no_highest_range)
  "a;any 1;missing 1;b;any 1"  => (4, :no_missing_row)
  "a;missing 1;missing 1"      => (3, :second_missing_row)
  "a;any\u{200b} 1"            => (2, :invisible('\u{200b}'))
  "a#b;any 1;missing 1"        => (1, :hash_in_name)
  "a;any 1;missing 1;2fa"      => (4, :bad_name)
  "a;any 32767;missing -32768" => none
  "a;-2000000000 or less 1;-1999999999 or more 1;missing 0" => none
}

test "a refusal says where it is and what to write" {
  message = "{BadCard { line: 4, mistake: :no_missing_row }}"
  expect message == "line 4: this fact needs a row that gives its points when it's missing"
}

test "a mistake that holds nothing is found by its name" (mistake: Mistake) {
  expect Mistake.from_name(mistake.name) == if mistake is :invisible(_) { none } else { mistake }
}

test "a card may have 65,536 rows and no more" {
  var text = "a;missing 0;0 or less 0"
  for n in 1..=65_533 { text.add(";{n} 0") }
  expect refusal(text + ";65534 or more 0") is none
  expect refusal(text + ";65534 0;65535 or more 0") == (65_538, :too_many_rows)
}
