// Plays a capture that has several routes between the same two squares, and a few moves after it.
// It works out which routes fit from what the hands really did, and uses none of the program's code
// for moves or evidence.
import random
import ./position { Piece, Side }
import ./rulebook { Route, Rulebook, Setup }
import ./rules { Rules }

// Where the piece is set down on its way. Along another route, the wrong pieces may get cleared.
pub type Touches = nowhere | some_stops | every_stop | every_square | another_route

// A move's ends, and the squares that had a piece as it landed.
type Sighting { from: Int, to: Int, standing: Set<Int>, is_legal: Bool = true }

pub type Fork {
  book: Rulebook,
  rng: random.Rng,
  start: Setup,
  setup: Setup,
  routes: List<Route>,  // All that have the first capture's ends.
  standing: Set<Int>,
  pub readonly shorthand: Text,
  pub readonly miscleared: Route? = none,  // Play went on from this, though the piece took another.
  touched: List<Int> = [],  // Where the first capture's piece was set down before it landed.
  sightings: List<Sighting> = [],
  uncleared: List<Int> = [],
  straightened: Int? = none,  // After the last move.
}

// `must_differ` asks for routes that leave different positions.
pub fn Fork.play(rules: Rules, seed: Int, touches: Touches, must_differ: Bool) -> Fork {
  var rng = random.new(seed)
  book = Rulebook.new(rules)
  (start, played, other) = find_fork(book, edit rng, must_differ)
  standing = Set.of(start.pieces.keys())
  routes = book.moves(start).filter(route => route.ends() == played.ends())
  var fork = Fork { book, rng, start, setup: start, routes, standing, shorthand: start.fen() }

  // To try out a route that ends where it began is to play it.
  (from, to) = played.ends()
  if from != to and fork.rng.chance(0.3) { fork.try_out(other) }
  touched = fork.make(played, touches)
  fork.touched.append(touched)
  if touches is :another_route { fork.miscleared = played }

  fork
}

pub fn Fork.play_on(edit self) {
  for _ in 0..@rng.below(4) {
    replies = @book.moves(@setup).filter(reply => not @looks_like_clearing(reply))
    _ = @make(@rng.choice(replies) else break, :nowhere)
  }
}

// Ends with a reply that could be taken for no move, if there is one.
pub fn Fork.reply_in_disguise(edit self) {
  replies = @book.moves(@setup).filter(reply => @looks_like_clearing(reply))
  _ = @make(@rng.choice(replies) else return, :nowhere)
}

// Carries a piece that no route takes to a square that no legal reply to any route could reach.
pub fn Fork.cheat(edit self) {
  taken = @routes.flat_map(route => route.taken)
  reachable = @routes.flat_map(route => @book.moves(route.after).map(reply => reply.ends().1))
  var choices = List<Route>()
  for from, piece in @setup.pieces {
    if piece.side != @setup.to_move or taken.has(from) { continue }
    for to in 1..=@book.cells.size {
      if @start.pieces.has(to) or reachable.has(to) { continue }
      choices.push(@book.carry(@setup, from, to) else continue)
    }
  }

  _ = @make(@rng.choice(choices) else return, :nowhere)
  @sightings[@sightings.size - 1].is_legal = false
}

// Lifts every piece, which says nothing about the routes. The first is the one that moved last,
// since a captured one would be getting cleared.
pub fn Fork.pack_away(edit self) {
  first = @sightings[@sightings.size - 1].to
  var others = @standing.keys().filter(square => square != first)
  @rng.shuffle(edit others)
  for square in [first] + others { @shorthand += " -{square}" }
}

// Scatters pieces until two routes have the same ends.
fn find_fork(book: Rulebook, edit rng: random.Rng, must_differ: Bool) -> (Setup, Route, Route) {
  loop {
    var setup = Setup { to_move: Side.all[rng.below(2)], pieces: Map() }
    squares = List.filled_by(book.cells.size, n => n + 1)
    for at, square in rng.sample(squares, squares.size / 3) {
      side = if at < 2 { setup.to_move } else { setup.to_move.opponent() }
      is_king = book.crowns(Piece { side, is_king: false }, square) or at % 8 == 0
      setup.pieces[square] = Piece { side, is_king }
    }

    var routes = book.moves(setup)
    rng.shuffle(edit routes)
    for route in routes {
      rival = routes.first_where(other => {
        other.ends() == route.ends()
          and other != route
          and not (must_differ and other.after == route.after)
      })

      if rival is some(other) { return (setup, route, other) }
    }
  }
}

// Nobody could tell such a move from a piece being straightened while another route's captures are
// cleared.
fn Fork.looks_like_clearing(self, reply: Route) -> Bool {
  (from, to) = reply.ends()
  if from != to and not @start.pieces.has(to) { return false }
  emptied = if from == to { reply.taken } else { [from] }
  @routes.any(route => emptied.all(square => route.taken.has(square)))
}

fn Fork.lift(edit self, square: Int) {
  _ = @standing.swap_remove(square)
  @shorthand += " -{square}"
}

fn Fork.place(edit self, square: Int) {
  _ = @standing.add(square)
  @shorthand += " +{square}"
}

fn Fork.clear(edit self, squares: [Int]) {
  for square in @uncleared.filter(square => squares.has(square)) { @lift(square) }
  @uncleared.retain(square => not squares.has(square))
}

fn Fork.clear_some(edit self, chance: F64) {
  for square in copy @uncleared {
    if @rng.chance(chance) { @clear([square]) }
  }
}

// Sets the piece in hand down on each of these squares that's free, and returns those.
fn Fork.touch(edit self, squares: [Int]) -> List<Int> {
  free = squares.filter(square => not @standing.has(square))
  for square in free { @shorthand += " +{square} -{square}" }
  free
}

// Walks the piece through a route's stops, and puts it back.
fn Fork.try_out(edit self, route: Route) {
  @lift(route.path[0])
  @touched = @touch(route.stops()) + [route.path[0]]
  @place(route.path[0])
}

// Returns where the piece was set down on its way. Captured pieces are cleared in any order: before
// the move, after it, during a later one or never.
fn Fork.make(edit self, route: Route, touches: Touches) -> List<Int> {
  (from, to) = route.ends()
  eagerness = [0.0, 0.2, 0.7][@rng.below(3)]
  @shorthand += " 3s"
  @uncleared.extend(route.taken)
  @rng.shuffle(edit @uncleared)
  @clear(route.path)
  @clear_some(eagerness)

  @lift(from)
  var way = List<Int>()
  match touches {
    :nowhere => {}
    :some_stops => for stop in route.stops() {
      if @rng.chance(0.6) { way.push(stop) }
    }
    :every_stop => way = route.stops()
    :every_square => way = @book.squares_passed(route)
    :another_route =>
      way = (@rng.choice(@routes.filter(other => other != route)) else route).stops()
  }

  touched = @touch(way)
  @place(to)
  @setup = route.after
  if from == to { @clear(route.taken) }
  @sightings.push(Sighting { from, to, standing: @standing })
  @clear_some(eagerness)

  // Any piece may be straightened, even one that's waiting to be cleared.
  @straightened = @rng.choice(@standing.keys())
  if @straightened is some(square) { @shorthand += " -{square} +{square}" }
  touched
}

// The first capture's routes that NOTES.md doesn't rule out.
pub fn Fork.fitting_routes(self) -> List<Route> {
  possible = @routes.filter(route => @could_be(route, 0))
  traced = possible.filter(route => @was_traced(route))
  if traced.is_empty() { possible } else { traced }
}

// The routes that the piece was set down along, unless one of them fits.
pub fn Fork.unfitting_traces(self) -> List<Route> {
  traced = @routes.filter(route => @was_traced(route))
  if traced.any(route => @could_be(route, 0)) { [] } else { traced }
}

// Whether some legal game has this route as its move `turn`, goes on as the board saw it, and never
// needs a piece that had been cleared.
fn Fork.could_be(self, route: Route, turn: Int) -> Bool {
  (seen, needed) = (@sightings[turn], Set.of(route.after.pieces.keys()))
  (from, to) = route.ends()
  was_lifted = from == seen.from or not seen.standing.has(from)
  if not (was_lifted and to == seen.to and seen.standing.has_all(needed)) { return false }
  if from == to and route.taken.any(square => seen.standing.has(square)) { return false }
  next = @sightings.get(turn + 1) else return @standing.has_all(needed) or @hides_a_reply(route)
  if next.is_legal {
    return @book.moves(route.after).any(reply => @could_be(reply, turn + 1))
  }

  @book.carry(route.after, next.from, next.to) is some(reply) and @could_be(reply, turn + 1)
}

// Whether the last piece to be straightened could really have been a reply landing.
fn Fork.hides_a_reply(self, route: Route) -> Bool {
  @book.moves(route.after).any(reply => {
    (from, to) = reply.ends()
    emptied = if from == to { reply.taken } else { [from] }
    to == @straightened
      and emptied.all(square => not @standing.has(square))
      and @standing.has_all(Set.of(reply.after.pieces.keys()))
  })
}

// Whether the piece left its square at some point, and from then on was set down along this route.
fn Fork.was_traced(self, route: Route) -> Bool {
  var starts: List<Int> = [0]
  for at, square in @touched {
    if square == route.path[0] { starts.push(at + 1) }
  }

  route.stops().size > 0 and starts.any(at => @follows(route, 1, @touched[at..]))
}

// Whether the touches have the route's stops from the end of this leg on. The piece's own square
// may only be among them as a stop, or in a straight slide from one stop to the next.
fn Fork.follows(self, route: Route, leg: Int, touches: [Int]) -> Bool {
  (home, is_last) = (route.path[0], leg == route.path.size - 1)
  end = if is_last { touches.size } else { touches.find(route.path[leg]) else return false }
  (on_the_way, line) = (touches[..end], @book.between(route.path[leg - 1], route.path[leg]))
  if on_the_way.has(home) and not on_the_way.all(square => line.has(square)) { return false }
  is_last or @follows(route, leg + 1, touches[end + 1..])
}
