import random
import ./grid { Grid }
import ./position { Side }
import ./rules { Capturing, Crowning, Direction, Powers, Removal }
import ./samples { Variant, international, position_of }

// Counts the lines of play of this length. As in the published counts, routes with the same ends
// and the same captured pieces count once.
fn count_lines(rules: Rules, position: Position, depth: Int) -> Int {
  if depth == 0 { return 1 }
  var seen = Set<(Square, Square, Squares)>(), count = 0
  for move in legal_moves(rules, position) {
    if seen.add((move.from, move.to, move.captured)) {
      count += count_lines(rules, move.applied_to(position), depth - 1)
    }
  }

  count
}

test "the published move counts from each starting position" {
  (variant, depth, count) = each(
    (Variant.international, 5, 27_117),
    (Variant.brazilian, 6, 37_628),
    (Variant.russian, 6, 37_986),
    (Variant.english, 6, 36_768),
    (Variant.orthogonal, 4, 7_538),
  )

  rules = variant.rules()
  expect count_lines(rules, rules.start, depth) == count
}

test "the published move counts from two positions that are full of captures" {
  rules = international()
  woldouby = position_of(rules, "W:W25,27,28,30,32-35,37,38:B12-14,16,18,19,21,23,24,26")
  expect count_lines(rules, woldouby, 9) == 22_369
  kings = position_of(rules, "B:W6,9-11,20-23,30,K31,33,37,41-44,46:BK17,K24")
  expect count_lines(rules, kings, 4) == 5_432
}

fn moves_in(variant: Variant, fen: Str) -> Text {
  rules = variant.rules()
  legal_moves(rules, position_of(rules, fen)).map(move => move.notation()).sorted().join(" ")
}

test "which captures have to be made" {
  expect moves_in(:brazilian, "W:W22,28:B18,10,24") == "22x15x6"
  expect moves_in(:russian, "W:W22,28:B18,10,24") == "22x15x6 28x19"
  expect moves_in(:mirrored_casual, "W:W28:B23") == "28-24 28x17"
}

test "a flying king lands where it can capture on" {
  expect moves_in(:russian, "W:WK29:B22") == "29x11 29x15 29x18 29x4 29x8"
  expect moves_in(:russian, "W:WK29:B22,19") == "29x15x24 29x15x28"
}

test "a capture can end where it began, by either way around" {
  expect moves_in(:international, "W:W38:B22,23,32,33") == "38x27x18x29x38 38x29x18x27x38"
}

test "a man that reaches the far row in the middle of a capture" {
  rules = international()
  before = position_of(rules, "W:W12:B8,9")
  results = Crowning.all.flat_map(crowning => {
    legal_moves(Rules { ..rules, crowning }, before).map(move => move.applied_to(before).fen())
  })

  expect results == ["B:W14:B", "B:WK3:B9", "B:WK14:B", "B:WK20:B", "B:WK25:B"]
}

test "a captured piece blocks the way, unless it leaves at once" {
  rules = Variant.orthogonal.rules()
  before = position_of(rules, "W:WK29:B28,19,12,22,26")
  most = Removal.all.map(captured_pieces_leave => {
    legal_moves(Rules { ..rules, captured_pieces_leave }, before)[0].captured.count()
  })

  expect most == [4, 5]
}

test "a king doesn't turn straight back between jumps" {
  expect moves_in(:orthogonal, "W:WK4:B2,7") == "4x1 4x8"
}

// A slow model of the rules, for a board that plays on every square. It tries every pair of cells,
// and asks whether the rules allow a step or a jump between them.
type Cell = (Int, Int)
data Model { rules: Rules, pieces: Map<Cell, Piece>, dead: List<Cell> = [] }

fn Model.number(self, cell: Cell) -> Int { cell.0 * @rules.board.columns + cell.1 + 1 }

fn cells(rules: Rules) -> List<Cell> {
  columns = rules.board.columns
  List.filled_by(rules.board.rows * columns, at => (at / columns, at % columns))
}

// Returns the cells between `a` and an empty `b`, if they're in line in one of these directions.
fn Model.between(self, a: Cell, b: Cell, side: Side, allowed: [Direction]) -> List<Cell>? {
  (down, across) = (b.0 - a.0, b.1 - a.1)
  is_ahead = (down < 0) == (side is :white)
  direction: Direction = if down == 0 {
    :sideways
  } else if across == 0 {
    if is_ahead { :forward } else { :backward }
  } else if down.abs() == across.abs() {
    if is_ahead { :diagonally_forward } else { :diagonally_backward }
  } else {
    return none
  }

  if a == b or not allowed.has(direction) or @pieces.has(b) { return none }
  length = max(down.abs(), across.abs())
  List.filled_by(length - 1, n => (a.0 + (n + 1) * down.sign(), a.1 + (n + 1) * across.sign()))
}

// Returns the rest of each route from here, and how many pieces it takes in all.
fn Model.routes(self, at: Cell, piece: Piece, last_way: Cell) -> List<(Text, Int)> {
  powers = if piece.is_king { @rules.kings } else { @rules.men }
  var by_victim = Map<Cell, List<(Text, Int)>>()
  for landing in cells(@rules) {
    crossed = @between(at, landing, piece.side, powers.capture) else continue
    [victim] = crossed.filter(cell => @pieces.has(cell)) else continue
    way = ((landing.0 - at.0).sign(), (landing.1 - at.1).sign())
    if @pieces[victim].side == piece.side or @dead.has(victim) { continue }
    if (powers.range is :short and crossed.size > 1) or (-way.0, -way.1) == last_way { continue }

    var next = Model { ..self, dead: @dead + [victim] }
    if @rules.captured_pieces_leave is :at_once { _ = next.pieces.swap_remove(victim) }
    arrives = not piece.is_king
      and landing.0 == if piece.side is :white { 0 } else { @rules.board.rows - 1 }
    onward = Piece { ..piece, is_king: piece.is_king or (arrives and @rules.crowning is :at_once) }
    var rests = next.routes(landing, onward, way)
    if rests.is_empty() or (arrives and @rules.crowning is :ends_the_move) {
      rests = [("", next.dead.size)]
    }

    for (rest, count) in rests {
      by_victim.get_or_insert(victim, []).push(("x{@number(landing)}{rest}", count))
    }
  }

  by_victim.values().flat_map(routes => {
    longer = routes.filter(route => route.1 > @dead.size + 1)
    if longer.is_empty() { routes } else { longer }
  })
}

fn Model.moves(self, side: Side) -> List<Text> {
  var steps = List<Text>(), captures = List<(Text, Int)>()
  for at, piece in @pieces {
    if piece.side != side { continue }
    var lifted = copy self
    _ = lifted.pieces.swap_remove(at)
    for (rest, count) in lifted.routes(at, piece, (0, 0)) {
      captures.push(("{@number(at)}{rest}", count))
    }

    powers = if piece.is_king { @rules.kings } else { @rules.men }
    for to in cells(@rules) {
      crossed = @between(at, to, side, powers.move) else continue
      if crossed.all(cell => powers.range is :flying and not @pieces.has(cell)) {
        steps.push("{@number(at)}-{@number(to)}")
      }
    }
  }

  if @rules.capturing is :most_pieces {
    captures = captures.filter(a => captures.all(b => b.1 <= a.1))
  }

  if @rules.capturing is not :optional and not captures.is_empty() { steps.clear() }
  steps + captures.map(capture => capture.0)
}

test "the moves match the model's, under any rules" (
  men: Powers,
  kings: Powers,
  options: (Capturing, Removal, Crowning),
  side: Side,
  seed: u32,
) {
  var rng = random.new(seed), position = Position.empty(side), pieces = Map<Cell, Piece>()
  board = Grid { rows: 6, columns: 5, squares: :every_square }
  (capturing, captured_pieces_leave, crowning) = options
  rules = Rules { board, start: position, men, kings, capturing, captured_pieces_leave, crowning }
  for at, cell in cells(rules) {
    if rng.chance(0.7) { continue }
    piece = Piece { side: Side.all[rng.below(2)], is_king: rng.chance(0.4) }
    position.put(at + 1, piece)
    pieces[cell] = piece
  }

  expect legal_moves(rules, position).map(move => move.notation()).sorted()
    == Model { rules, pieces }.moves(side).sorted()
}
