# More points mean that a signup looks more automated.

form_seconds
  2 or less    +40  # Nobody types this fast.
  3 to 9       +15
  10 to 599      0
  600 or more   +5
  missing      +20  # The page's script didn't run.

recent_attempts  # From the same network, in the last hour.
  0 or less     -5
  1 to 2         0
  3 to 9       +15
  10 or more   +35
  missing       +5

email_domain_days
  6 or less    +25
  7 to 364     +10
  365 or more    0
  missing      +10

pointer_moves
  0 or less    +15
  1 to 9        +5
  10 or more    -5
  missing        0  # Touch screens report none.
