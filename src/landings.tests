import random
import ./notation { move_text }
import ./position { Piece }
import ./rulebook { Route, Rulebook, Setup }
import ./samples { Variant, games_of, log_of }
import ./scoresheet { Turn }

// Scatters Black's pieces around one of White's, until it has a capture that ends where it began.
fn find_circuit(book: Rulebook, edit rng: random.Rng) -> (Setup, Route) {
  loop {
    var setup = Setup { to_move: :white, pieces: Map() }
    for at, square in rng.sample(List.filled_by(book.cells.size, n => n + 1), 11) {
      man = Piece { side: if at == 0 { :white } else { :black }, is_king: false }
      setup.pieces[square] = Piece { ..man, is_king: book.crowns(man, square) or rng.chance(0.5) }
    }

    circuits = book.moves(setup).filter(route => route.ends().0 == route.ends().1)
    if rng.choice(circuits) is some(route) { return (setup, route) }
  }
}

fn first_turn(rules: Rules, shorthand: Str) -> Turn {
  games_of(rules, log_of(shorthand))[0].sheet.turns[0]
}

test "earlier straightening changes neither the routes nor the time of a circuit that's traced" {
  set_time_limit(120s)
  rules = each(Variant.all).rules()
  var rng = random.new(each(0..6))
  (start, route) = find_circuit(Rulebook.new(rules), edit rng)
  home = route.path[0]
  for eagerness in [0.0, 0.3, 0.7, 1.0] {
    // The piece is straightened at each pair of brackets. Its captures are cleared at any time.
    var words: List<Text> = ["[]"], uncleared = copy route.taken
    for leg in 1..route.path.size {
      rng.shuffle(edit uncleared)
      for square in copy uncleared {
        if square != route.path[leg] and not rng.chance(eagerness) { continue }
        uncleared.retain(other => other != square)
        words.push("-{square}")
        if leg == 1 and rng.chance(0.3) { words.push("[]") }
      }

      words.append(["-{route.path[leg - 1]}", "+{route.path[leg]}"])
    }

    for wait in [0, 2] {
      landed = 1s * (words.size * (wait + 1) + words.count(word => word == "[]"))
      log = ([start.fen()] + words + uncleared.map(square => "-{square}")).join(" {wait}s ")
      turn = first_turn(rules, log.replace("[]", "-{home} +{home}"))
      expect turn.ended == landed and turn.routes.any(move => move_text(move) == route.notation())
      expect turn.routes == first_turn(rules, log.replace("[]", "2s")).routes
    }
  }
}
