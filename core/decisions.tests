fn decision(verify_from: Int?, review_from: Int?, score: Int) -> Decision {
  Thresholds { verify_from, review_from }.decide(score)
}

test decision {
  30, 60, 29                  => :accept
  30, 60, 30                  => :verify
  30, 60, 59                  => :verify
  30, 60, 60                  => :review
  30, 30, 30                  => :review
  none, 60, 59                => :accept
  none, 60, 60                => :review
  30, none, Int.max_value()   => :verify
  none, none, Int.max_value() => :accept
}

expect not are_in_order(60, 30)
