// Scores signups with a readable points table.

pub module

import ./core/cards
import ./core/facts

pub type Points = facts.Points

pub type Band = facts.Band

pub type Fact = facts.Fact

pub type Card = cards.Card
pub type Signup = cards.Signup
pub type Explanation = cards.Explanation
pub type UnknownFact = cards.UnknownFact
pub type Contribution = facts.Contribution
pub type Range = facts.Range
