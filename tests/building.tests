// A card may be built or edited in code, and has to keep the same rules as one that's parsed.
import scorecard { Card }
import sim
import tasks

const attempts = "attempts\n0 or less 0\n1 or more 30\nmissing 5\n"

test "joining two cards can't give a fact its points twice" {
  sim.allow_panics(1)
  (ours, theirs) = (scorecard.parse(attempts), scorecard.parse(attempts))
  signup: scorecard.Signup = Map.of_pairs([("attempts", some(1))])
  expect tasks.isolated(() => {
    Card { facts: ours.facts + theirs.facts }.explain(signup).score
  }) fails tasks.StopReport { reason: :panic, .. }
}
