// A slow model of the rules, which shares no code with the move generator. It numbers the squares
// itself, tries every pair of them, and asks whether the rules allow a step or a jump between them.
import ./position { Piece, Position, Side }
import ./rules { Direction, Rules }

// The model's own kind of position.
pub data Setup { to_move: Side, pieces: Map<Int, Piece> }

pub fn Setup.fen(self) -> Text {
  lists = Side.all.map(side => {
    own = @pieces.keys().filter(square => @pieces[square].side == side)
    side.letter + own.map(at => if @pieces[at].is_king { "K{at}" } else { "{at}" }).join(",")
  })

  "{@to_move.letter}:{lists.join(":")}"
}

// A move: every square that its piece stands on, what it takes in rising order, and what it leaves.
pub data Route { path: List<Int>, taken: List<Int>, after: Setup }

pub fn Route.ends(self) -> (Int, Int) { (@path[0], @path[@path.size - 1]) }
pub fn Route.stops(self) -> [Int] { @path[1..@path.size - 1] }

pub fn Route.notation(self) -> Text {
  @path.map(square => "{square}").join(if @taken.is_empty() { "-" } else { "x" })
}

pub fn Route.short_notation(self) -> Text {
  (from, to) = @ends()
  if @taken.is_empty() { "{from}-{to}" } else { "{from}x{to}" }
}

type Cell = (Int, Int)

// `cells` has each square's row and column, in the order that they're numbered.
pub type Rulebook { rules: Rules, pub readonly cells: List<(Int, Int)> }

pub fn Rulebook.new(rules: Rules) -> Rulebook {
  (rows, columns) = (rules.board.rows, rules.board.columns)
  corner = if rules.board.squares is :dark_left { 0 } else { columns - 1 }
  cells = List.filled_by(rows * columns, at => (at / columns, at % columns)).filter(cell => {
    steps_to_corner = rows - 1 - cell.0 + (corner - cell.1).abs()
    rules.board.squares is :every_square or steps_to_corner % 2 == 0
  })

  Rulebook { rules, cells }
}

pub fn Rulebook.setup_of(self, position: Position) -> Setup {
  var pieces = Map<Int, Piece>()
  for square in 1..=@cells.size {
    if position.piece_on(square) is some(piece) { pieces[square] = piece }
  }

  Setup { to_move: position.to_move, pieces }
}

pub fn Rulebook.moves(self, setup: Setup) -> List<Route> {
  var steps = List<Route>(), captures = List<Route>()
  for from, piece in setup.pieces {
    if piece.side != setup.to_move { continue }
    var in_hand = InHand { piece, path: [from], others: setup.pieces }
    _ = in_hand.others.swap_remove(from)
    captures.append(@captures(in_hand))

    powers = if piece.is_king { @rules.kings } else { @rules.men }
    for to in 1..=@cells.size {
      crossed = @crossed(in_hand, to, powers.move) else continue
      if crossed.all(square => powers.range is :flying and not in_hand.others.has(square)) {
        steps.push(@set_down(InHand { ..in_hand, path: [from, to] }))
      }
    }
  }

  if @rules.capturing is :most_pieces {
    captures = captures.filter(a => captures.all(b => b.taken.size <= a.taken.size))
  }

  if @rules.capturing is not :optional and not captures.is_empty() { steps.clear() }
  steps + captures
}

// Takes a piece to an empty square, whatever the rules say.
pub fn Rulebook.carry(self, setup: Setup, from: Int, to: Int) -> Route? {
  if setup.pieces.has(to) { return none }
  var others = setup.pieces
  piece = try others.swap_remove(from)
  @set_down(InHand { piece, path: [from, to], others })
}

// Every square that the piece goes over between its two ends.
pub fn Rulebook.squares_passed(self, route: Route) -> List<Int> {
  var squares = List<Int>()
  for at in 1..route.path.size {
    squares.append(@between(route.path[at - 1], route.path[at]) + [route.path[at]])
  }

  squares[..squares.size - 1]
}

// A move that's under way.
type InHand { piece: Piece, path: List<Int>, others: Map<Int, Piece>, taken: List<Int> = [] }

fn InHand.square(self) -> Int { @path[@path.size - 1] }

fn Rulebook.way(self, from: Int, to: Int) -> Cell {
  (a, b) = (@cells[from - 1], @cells[to - 1])
  ((b.0 - a.0).sign(), (b.1 - a.1).sign())
}

pub fn Rulebook.crowns(self, piece: Piece, square: Int) -> Bool {
  far_row = if piece.side is :white { 0 } else { @rules.board.rows - 1 }
  not piece.is_king and @cells[square - 1].0 == far_row
}

// Returns the squares on the way to an empty `to`, if it's in line in one of these directions.
fn Rulebook.crossed(self, in_hand: InHand, to: Int, allowed: [Direction]) -> List<Int>? {
  (a, b) = (@cells[in_hand.square() - 1], @cells[to - 1])
  (down, across) = (b.0 - a.0, b.1 - a.1)
  is_ahead = (down < 0) == (in_hand.piece.side is :white)
  direction: Direction = if down == 0 {
    :sideways
  } else if across == 0 {
    if is_ahead { :forward } else { :backward }
  } else if down.abs() == across.abs() {
    if is_ahead { :diagonally_forward } else { :diagonally_backward }
  } else {
    return none
  }

  if a == b or not allowed.has(direction) or in_hand.others.has(to) { return none }
  @between(in_hand.square(), to)
}

pub fn Rulebook.between(self, from: Int, to: Int) -> List<Int> {
  (a, b, way) = (@cells[from - 1], @cells[to - 1], @way(from, to))
  List.filled_by(max((b.0 - a.0).abs(), (b.1 - a.1).abs()) - 1, n => {
    cell = (a.0 + (n + 1) * way.0, a.1 + (n + 1) * way.1)
    1 + (@cells.find(cell) else panic("a line keeps to the squares that are played on"))
  })
}

// Returns every way to finish the move by jumping at least once more.
fn Rulebook.captures(self, in_hand: InHand) -> List<Route> {
  (piece, at) = (in_hand.piece, in_hand.square())
  powers = if piece.is_king { @rules.kings } else { @rules.men }
  var by_victim = Map<Int, List<Route>>()
  for landing in 1..=@cells.size {
    crossed = @crossed(in_hand, landing, powers.capture) else continue
    [victim] = crossed.filter(square => in_hand.others.has(square)) else continue
    if in_hand.others[victim].side == piece.side or in_hand.taken.has(victim) { continue }
    if powers.range is :short and crossed.size > 1 { continue }
    if in_hand.path is [.., previous, _] and @way(at, previous) == @way(at, landing) { continue }

    arrives = @crowns(piece, landing)
    var next = InHand { ..in_hand, path: in_hand.path + [landing], taken: in_hand.taken + [victim] }
    if @rules.captured_pieces_leave is :at_once { _ = next.others.swap_remove(victim) }
    if arrives and @rules.crowning is :at_once { next.piece.is_king = true }
    var routes = @captures(next)
    if routes.is_empty() or (arrives and @rules.crowning is :ends_the_move) {
      routes = [@set_down(next)]
    }

    by_victim.get_or_insert(victim, []).append(routes)
  }

  by_victim.values().flat_map(routes => {
    longer = routes.filter(route => route.taken.size > in_hand.taken.size + 1)
    if longer.is_empty() { routes } else { longer }
  })
}

fn Rulebook.set_down(self, in_hand: InHand) -> Route {
  (piece, to) = (in_hand.piece, in_hand.square())
  var pieces = in_hand.others
  pieces.retain((square, _) => not in_hand.taken.has(square))
  pieces[to] = Piece { ..piece, is_king: piece.is_king or @crowns(piece, to) }
  after = Setup { to_move: if piece.side is :white { :black } else { :white }, pieces }
  Route { path: in_hand.path, taken: in_hand.taken.sorted(), after }
}
