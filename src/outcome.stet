// How a game ended.
import ./position { Side }

// White's points come first.
pub table Outcome | score: Str | winner: Side? {
  white_wins      | "2-0"      | :white
  draw            | "1-1"      | none
  black_wins      | "0-2"      | :black
  both_lose       | "0-0"      | none
}

pub fn parse_outcome(score: Str) -> Outcome? {
  Outcome.all.first_where(outcome => outcome.score == score)
}
