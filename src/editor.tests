// Shortens a full report or PDN by hand, as a bulletin's editor would. It goes by the model of the
// rules, and uses none of the code that writes moves.
import ./printout { Printout, read_fen }
import ./replay { Replay }
import ./rulebook { Route, Rulebook, Setup }

// `replays` has the position before each of the printed moves.
pub fn shorten_report(book: Rulebook, report: Str, games: [Printout], replays: [Replay]) -> Text {
  var forms = List<Text>()
  for index, game in games {
    replay = replays[index]
    for at, turn in replay.turns {
      captures = turn.routes.flat_map(route => long_captures(route.notation()))
      forms.append(short_forms(book, replay.setups[at], captures, shows_taken: true))
    }

    for note in game.notes {
      setup = read_fen(note.body[note.body.size - 1])
      forms.append(short_forms(book, setup, long_captures(note.body.join(" "))))
    }
  }

  rewritten(report, forms)
}

pub fn shorten_pdn(book: Rulebook, pdn: Str, replays: [Replay]) -> Text {
  var forms = List<Text>()
  for replay in replays {
    for at, setup in replay.setups {
      var texts = replay.comments.filter(comment => comment.0 == at).map(comment => comment.1)
      if replay.turns.get(at) is some(turn) {
        texts.append(turn.routes.map(route => route.notation()))
      }

      forms.append(short_forms(book, setup, long_captures(texts.join(" "))))
    }
  }

  rewritten(pdn, forms)
}

// A capture is shortened if a reader would then find just one legal move for it.
fn short_forms(
  book: Rulebook,
  setup: Setup,
  captures: [Text],
  shows_taken: Bool = false,
) -> List<Text> {
  if captures.is_empty() { return [] }
  var forms = Map<Text, Text>()
  for _, alike in book.moves(setup).group_by(route => as_read(route, shows_taken)) {
    if alike is [route] { forms[route.notation()] = route.short_notation() }
  }

  captures.map(capture => forms.get(capture) else capture)
}

fn as_read(route: Route, shows_taken: Bool) -> Text {
  if shows_taken { "{route.short_notation()} {route.taken}" } else { route.short_notation() }
}

// The captures of several jumps, in order.
fn long_captures(text: Str) -> List<Text> {
  text.words()
    .filter(word => word.count("x") > 1)
    .map(word => "{word.trim_chars(ascii_set(".,)}"))}")
}

// Puts the next of `forms` in place of each capture of several jumps, and changes nothing else.
fn rewritten(text: Str, forms: [Text]) -> Text {
  captures = long_captures(text)
  expect captures.size == forms.size
  var done = "", rest = text
  for at, capture in captures {
    (before, some(after)) = rest.cut_text(capture) else panic("the captures are in order")
    done += "{before}{forms[at]}"
    rest = after
  }

  done + rest
}
