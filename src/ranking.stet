// The one rule for which of two outlooks is better. It chooses the plan and each limit for a gap,
// and decides the break-even and which sowings are suggested.
//
// Each `is_` or `has_` function has a spec, named with `shows_`, that states its rule separately.
import ./outlook { Outlook, Row }
import ./percent { Tenths }

// Odds below 5.0% aren't worth giving up holes for.
const poor_odds_below: Tenths = 50

pub fn has_poor_odds(outlook: Outlook) -> Bool {
  claim result == shows_poor_odds(outlook)

  outlook.odds.rank() < poor_odds_below
}

spec fn shows_poor_odds(outlook: Outlook) -> Bool { outlook.odds is :impossible | :about(0..=49) }

// Compares the odds and the holes filled, and not the seed used.
pub fn is_better_ignoring_seed(ours: Outlook, theirs: Outlook) -> Bool {
  claim result == shows_better_ignoring_seed(ours, theirs)

  if has_poor_odds(ours) and has_poor_odds(theirs) and ours.filled != theirs.filled {
    return ours.filled.tenths > theirs.filled.tenths
  }

  ours.odds.rank() > theirs.odds.rank()
}

pub spec fn shows_better_ignoring_seed(ours: Outlook, theirs: Outlook) -> Bool {
  if shows_poor_odds(ours) and shows_poor_odds(theirs) {
    ours.filled.tenths > theirs.filled.tenths
      or (ours.filled == theirs.filled and ours.odds.rank() > theirs.odds.rank())
  } else {
    ours.odds.rank() > theirs.odds.rank()
  }
}

// The seed used settles what the odds and the holes filled can't.
fn is_better(ours: Outlook, theirs: Outlook) -> Bool {
  claim result == shows_better(ours, theirs)

  is_better_ignoring_seed(ours, theirs)
    or (not is_better_ignoring_seed(theirs, ours) and ours.used.tenths < theirs.used.tenths)
}

pub spec fn shows_better(ours: Outlook, theirs: Outlook) -> Bool {
  shows_better_ignoring_seed(ours, theirs)
    or (shows_a_tie_ignoring_seed(ours, theirs) and ours.used.tenths < theirs.used.tenths)
}

spec fn shows_a_tie_ignoring_seed(ours: Outlook, theirs: Outlook) -> Bool {
  ours.odds == theirs.odds and (ours.filled == theirs.filled or not shows_poor_odds(ours))
}

// Returns the position of the best row.
pub fn choose(rows: [Row]) -> Size {
  require not rows.is_empty()
  claim result < rows.size

  // Odds of 5.0% or more are never given up for worse ones.
  claim every row in rows {
    if row.outlook.odds is :about(theirs) and theirs >= 50 {
      rows[result].outlook.odds is :about(ours) and ours >= theirs
    }
  }

  // No holes are given up for poor odds.
  claim if shows_poor_odds(rows[result].outlook) {
    every row in rows {
      rows[result].outlook.filled.tenths >= row.outlook.filled.tenths
    }
  }

  // Of plans that fill as many holes, none shows better odds.
  claim every row in rows {
    if row.outlook.filled == rows[result].outlook.filled {
      rows[result].outlook.odds.rank() >= row.outlook.odds.rank()
    }
  }

  // Where the odds and the holes can't tell plans apart, the least seed wins, and then the first.
  claim every index, row in rows {
    if shows_a_tie_ignoring_seed(row.outlook, rows[result].outlook) {
      rows[result].outlook.used.tenths < row.outlook.used.tenths
        or (rows[result].outlook.used == row.outlook.used and result <= index)
    }
  }

  var best = 0
  for index, row in rows {
    if is_better(row.outlook, rows[best].outlook) { best = index }
  }

  best
}

// Returns whether `tried`, in this position, would win over every row that holds nothing back.
pub fn is_ahead_of_holding_nothing(tried: Outlook, rows: [Row], position: Size) -> Bool {
  claim result == shows_ahead_of_holding_nothing(tried, rows, position)

  for index, row in rows {
    if row.plan.held_back > 0 { continue }
    is_ahead = if position < index {
      not is_better(row.outlook, tried)
    } else {
      is_better(tried, row.outlook)
    }

    if not is_ahead { return false }
  }

  true
}

// No row that holds nothing back does better, or ties from above.
pub spec fn shows_ahead_of_holding_nothing(tried: Outlook, rows: [Row], position: Int) -> Bool {
  every index, row in rows {
    if row.plan.held_back == 0 {
      shows_better(tried, row.outlook)
        or (position < index and not shows_better(row.outlook, tried))
    }
  }
}
