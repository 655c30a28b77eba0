import ./games { recover_games }
import ./samples { international, recording_of }

fn pdn_of(log: Str) -> Text {
  rules = international()
  pdn(recover_games(rules, recording_of(rules, log)), [])
}

test "a title is split at its first dash that has a space on each side" {
  (title, lines) = each(
    ("Diop - Ndiaye - Thiès", [`[White "Diop"]`, `[Black "Ndiaye - Thiès"]`, `[Result "*"]`]),
    ("Jean-Marc - Ba", [`[White "Jean-Marc"]`, `[Black "Ba"]`, `[Result "*"]`]),
    ("Diop -", [`[White "?"]`, `[Black "?"]`, `[Title "Diop -"]`]),
    ("", [`[White "?"]`, `[Black "?"]`, `[Result "*"]`]),
  )

  expect pdn_of("0 game {title}").starts_with(lines.join("\n"))
}

expect tag_line(("Event", "a\\\"]\n\u{1b}")) == "[Event \"a\\\\\\\"]\u{fffd}\u{fffd}\"]"
