// A scorecard, and how it scores one signup.
import ./facts { Contribution, Fact }

// The most rows that a card can have, since a batch keeps each reason as a 16-bit row number.
pub const max_rows = 65_536
pub const max_reasons = 3

pub data Card { facts: List<Fact> } where facts.sum(fact => fact.bands.size + 1) <= max_rows

// A signup's facts, by name. A missing fact is there too, as none.
pub type Signup = Map<Text, Int?>

// The card uses a fact that the signup or the batch doesn't name. That's refused, and not taken as
// missing, because a misspelled name would otherwise change every score unnoticed.
pub data UnknownFact { name: Text }

pub UnknownFact is Shown {
  fn text(self) -> Text {
    "the card uses {@name}, which wasn't given. If it's missing, give none"
  }
}

// A score, with one contribution for each of the card's facts. Those with the most points come
// first, and equal ones are in the card's order.
pub type Explanation { pub readonly score: Int, pub readonly contributions: List<Contribution> }
  claim @score == @contributions.sum(row => row.points)

// The three biggest contributions, or all of them if the card has fewer facts.
pub fn Explanation.reasons(self) -> [Contribution] { @contributions.first_items(max_reasons) }

pub fn Card.explain(self, signup: Signup) -> Explanation fails UnknownFact {
  claim fails == @facts.any(fact => not signup.has(fact.name))
  claim if succeeds { result.contributions.size == @facts.size }
  claim if succeeds {
    every fact in @facts {
      signup.get(fact.name) is some(value)
        and any row in result.contributions { fact.awards(value, row) }
    }
  }

  claim if succeeds {
    every i in 1..result.contributions.size {
      result.contributions[i - 1].points >= result.contributions[i].points
    }
  }

  var contributions = List<Contribution>()
  for fact in @facts {
    value = signup.get(fact.name) else fail UnknownFact { name: fact.name }
    contributions.push(fact.contribution(value))
  }

  contributions.sort_by(row => -row.points)
  Explanation { score: contributions.sum(row => row.points), contributions }
}
