// A 1 makes that measure better than a 0 does. The measures are in the order of NOTES.md.
fn score_with(better: [Int]) -> Score {
  Score {
    priority_lost: 1 - better[0],
    priority_done: better[1],
    work_done: better[2],
    returns: 1 - better[3],
    passengers: 1 - better[4],
    different_teams: 1 - better[5],
    sailing_minutes: 1 - better[6],
    lateness: 1 - better[7],
  }
}

test "each measure outranks all that follow it together, and a tie beats nothing" {
  measure = each(0..8)
  winner = score_with(List.filled_by(8, at => Int(at == measure)))
  loser = score_with(List.filled_by(8, at => Int(at > measure)))
  expect winner.beats(loser) and not loser.beats(winner) and not winner.beats(winner)
}
