// Scores a whole batch, and keeps each signup's three biggest contributions.
import parallel
import ./batches { Batch, lanes, missing_cell }
import ./cards { Card, UnknownFact, max_reasons }
import ./facts { Contribution }
import ./kernel { Lookup, ReasonRows, Step, key_of }

// A core takes this many blocks at a time.
const blocks_per_job = 1024

pub type Scores {
  // Each signup's score, in the batch's order.
  pub readonly totals: List<i32>,
  rows: List<Contribution>,
  reason_rows: List<ReasonRows>,
  reason_count: Size,
}

// The three biggest contributions to a signup's score, or all of them if the card has fewer facts.
pub fn Scores.reasons(self, at: Int) -> List<Contribution> {
  require 0 <= at < @totals.size

  List.filled_by(@reason_count, rank => @rows[@reason_rows[at / lanes][rank][at % lanes]])
}

pub fn score(card: Card, batch: Batch) -> Scores fails UnknownFact {
  (lookups, rows) = prepare(card, batch.names)
  blocks = batch.size.ceil_div(lanes)
  var totals = List.filled(blocks * lanes, i32(0))
  var reason_rows = List.filled(blocks, [[u16(0); lanes]; max_reasons])
  parallel.each_index(blocks.ceil_div(blocks_per_job), job => {
    kernel.score_blocks(
      lookups,
      batch,
      job * blocks_per_job,
      edit totals.chunk_up_to(job, blocks_per_job * lanes),
      edit reason_rows.chunk_up_to(job, blocks_per_job),
    )
  })

  totals.truncate(batch.size)
  Scores { totals, rows, reason_rows, reason_count: min(max_reasons, card.facts.size) }
}

// Returns a lookup for each of the card's facts, and the rows that their keys stand for.
fn prepare(card: Card, names: [Text]) -> (List<Lookup>, List<Contribution>) fails UnknownFact {
  var columns = Map<Text, Size>()
  for column, name in names { columns[name] = column }

  var lookups = List<Lookup>(), rows = List<Contribution>()
  for fact in card.facts {
    column = columns.get(fact.name) else fail UnknownFact { name: fact.name }
    missing_key = key_of(fact.missing_points, u16(rows.size))
    rows.push(Contribution { fact: fact.name, range: none, points: fact.missing_points })

    var steps = List<Step>()
    for i, band in fact.bands {
      above = if i == 0 { missing_cell } else { i32(band.range.low - 1) }
      steps.push(Step { above, key: key_of(band.points, u16(rows.size)) })
      rows.push(Contribution { fact: fact.name, range: band.range, points: band.points })
    }

    lookups.push(Lookup { column, missing_key, steps })
  }

  (lookups, rows)
}
