import ./replay { Replay, replay_pdn }
import ./rulebook { Rulebook }
import ./samples { games_of, international, log_of }

fn pdn_of(log: Str) -> Text {
  rules = international()
  pdn(games_of(rules, log), [], :full)
}

test "a title is split at its first dash that has a space on each side" {
  (title, lines) = each(
    ("Diop - Ndiaye - Thiès", [`[White "Diop"]`, `[Black "Ndiaye - Thiès"]`, `[Result "*"]`]),
    ("Jean-Marc - Ba", [`[White "Jean-Marc"]`, `[Black "Ba"]`, `[Result "*"]`]),
    ("Diop -", [`[White "?"]`, `[Black "?"]`, `[Title "Diop -"]`]),
    ("", [`[White "?"]`, `[Black "?"]`, `[Result "*"]`]),
  )

  expect pdn_of("0 game {title}").starts_with(lines.join("\n"))
}

expect tag_line(("Event", "a\\\"]\n\u{1b}")) == "[Event \"a\\\\\\\"]\u{fffd}\u{fffd}\"]"

// Text that's thick with what means something in PDN.
type Trap = syntax(u8) | other(Char)

const syntax: List<Text> = [
  `"`,
  `\`,
  "]",
  "[",
  "\{",
  "}",
  "\n",
  "\r",
  " ",
  " - ",
  "*",
  "2-0",
  "1. 31-27",
  `[FEN "W:W1:B2"]`,
]

fn text_of(traps: [Trap]) -> Text {
  traps
    .map(trap => match trap {
      :syntax(at) => syntax[at % syntax.size]
      :other(char) => "{char}"
    })
    .join("")
}

test "no title or tag changes the game that's replayed, and each reads back" (
  in_title: List<Trap>,
  in_tag: List<Trap>,
) {
  (rules, title, value) = (international(), text_of(in_title), text_of(in_tag))
  book = Rulebook.new(rules)
  game = games_of(rules, log_of("-32 +28 -19 +23 +23"))[0]
  plain = replay_pdn(book, pdn([game], [], :full))[0]
  titled = Game { ..game, title }
  replays = replay_pdn(book, pdn([titled, titled], [("Event", value)], :full))
  expect replays.size == 2 and replays[0] == replays[1]

  tags = replays[0].tags
  expect replays[0] == Replay { ..plain, tags }
  expect tags[0] == ("Event", printf.replace_control_chars(value))
  shown = printf.replace_control_chars(title)
  match tags[1..] {
    [("White", white), ("Black", black), ("Result", "*")] => expect if title == "" {
      (white, black) == ("?", "?")
    } else {
      "{white} - {black}" == shown
    }
    [("White", "?"), ("Black", "?"), ("Title", whole), ("Result", "*")] =>
      expect whole == shown and not title.contains(" - ")
    else => panic("these aren't a game's tags")
  }
}
