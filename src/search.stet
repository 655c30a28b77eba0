// Finds the moves that best explain a recording.
//
// A change can't be judged when it happens: a piece that's put down may be sliding on, and one
// that's lifted may be captured or only straightened. So the search keeps many guesses at the game
// so far. After each change, a guess pays for every square where it disagrees with the sensors. A
// right guess pays only while hands are on the board, and a wrong one goes on paying, so it's the
// later changes that decide. The cheapest guess at the end wins.
//
// No guess pays partway through a slide, however long and slow it is, just as none would if the
// piece were carried. And later changes don't decide a legal slide whose piece stands until the
// opponent's move lands. That one is settled, and only the guesses that make it go on.
//
// Nor does a guess pay for straightening while a piece is held. It takes a reading to tell that
// from a landing where a captured piece stood, so a recording that has any is then read again
// without it.
import ./branches { Branch, all_branches, legal_branches }
import ./costs
import ./cursor { Cursor }
import ./evidence { Table, end_of_straightening, shows_made }
import ./fidgets { Fidget, idle_changes, possible_fidgets, renumbered }
import ./guesses { Guess }
import ./landings { Detour, correct_landings }
import ./moves { Move, legal_moves }
import ./position { Position }
import ./reading { Reading }
import ./recording { Change, Recording }
import ./rules { Rules }
import ./slides { Touchdown, Track }
import ./squares { Square, Squares }
import ./trail { Trail }

// A guess is dropped once it's this far behind, or this many others are ahead.
const cost_margin = 300
const most_guesses = 64

type Search {
  cursor: Cursor,
  possible_fidgets: List<Fidget?>,
  guesses: List<Guess>,        // The cheapest is first.
  stopped: Trail? = none,      // The cheapest guess that has given up.
  fidgets: List<Fidget> = [],  // Those that came while a piece was held.
}

// Returns a game, and one more for each time that the pieces are set up again.
pub fn read_games(rules: Rules, recording: Recording) -> List<Reading> {
  (readings, fidgets) = read_once(rules, recording)
  idle = idle_changes(recording, fidgets, readings)
  if idle.is_empty() { return readings }
  renumbered(read_once(rules, recording.without(idle)).0, recording, idle)
}

fn read_once(rules: Rules, recording: Recording) -> (List<Reading>, List<Fidget>) {
  first = Guess.new(rules, Table.new(recording.start), Trail.new())
  var search = Search {
    cursor: Cursor.new(rules, recording),
    possible_fidgets: possible_fidgets(recording),
    guesses: [first],
  }

  while search.cursor.at < recording.changes.size {
    search.skip_straightening()
    search.advance()
    search.skip_fidgeting()
  }

  var readings = search.best_trail().readings(rules, recording)
  for edit reading in readings { correct_landings(rules, recording, edit reading) }
  (readings, search.fidgets)
}

// Goes past this many changes, without looking for moves or charging for them.
fn Search.pass(edit self, count: Int) {
  for _ in 0..count {
    @cursor.sense()
    @cursor.at += 1
  }
}

// If the board matches the best guess, no guess pays for pieces that are only lifted and put back,
// however many they are and however long they're held. Moves are still looked for, since one to a
// captured piece's square looks the same, if the reply is then sensed on the square that it left.
fn Search.skip_straightening(edit self) {
  straightened = @guesses.first()?.table else return
  if not straightened.mismatches(@cursor.recording.board_before(@cursor.at)).is_empty() { return }
  end = end_of_straightening(@cursor.recording, @cursor.at) else return
  if @possible_fidgets[@cursor.at + 1] is some(fidget) { @fidgets.push(fidget) }
  var seen = Set<(Square, Squares)>()  // A sensor that flickers only repeats itself.
  while @cursor.at < end {
    @cursor.sense()
    change = @cursor.recording.changes[@cursor.at]
    if seen.add((change.square, change.board)) {
      pending = @guesses.flat_map(guess => {
        legal_branches(
          @cursor,
          guess,
          if guess.table == straightened { costs.disguised } else { 0 },
        )
      })

      @guesses = cheapest_guesses(@merge(replace(edit @guesses, []), pending))
    }

    @cursor.at += 1
  }
}

// Unless it's seen to go on, the piece that's held may land on any square that's filled again. So
// moves are looked for the first time that each one is, and guesses pay if a landing is likely.
fn Search.skip_fidgeting(edit self) {
  fidget = @possible_fidgets[@cursor.at] else return
  if not @is_piece_held_during(fidget) { return }
  if @is_still_held_after(fidget) { @cursor.at = fidget.end }
  is_set_down_next = @is_set_down_after(fidget)
  var seen = Set<(Square, Squares)>(), may_have_landed = not is_set_down_next
  while @cursor.at < fidget.end {
    (change, next) =
      (@cursor.recording.changes[@cursor.at], @cursor.recording.changes.get(@cursor.at + 1))

    // After a landing, a piece that isn't put straight back may be making the next move.
    if may_have_landed and change.action is :lift and next?.square != change.square { break }
    if change.action is :lift or not seen.add((change.square, change.board)) {
      @pass(1)
    } else if @guesses.first() is some(best) and best.may_land_by(change) {
      @advance()
      while @cursor.at + 1 < fidget.end
          and @cursor.recording.changes[@cursor.at..=@cursor.at + 1].all(
            again => again.square == change.square
          ) {
        @pass(2)
      }

      if not is_set_down_next { break }
      may_have_landed = true
    } else {
      @advance(is_free: true)
    }
  }

  @fidgets.push(Fidget { ..fidget, end: @cursor.at })
}

// A piece that's set down at a stop of its capture counts as still in hand.
fn Search.is_piece_held_during(self, fidget: Fidget) -> Bool {
  Change { action, square, board, .. } = @cursor.recording.changes[@cursor.at - 1]
  best = @guesses.first() else return false
  if action is :lift {
    // The best guess may have the piece as captured, or as lost.
    is_lost = best.trail.last_step() is some(:irregular(:removal(_)))
    is_lifted = best.table.missing(board).has(square) and best.table.strays(board).is_empty()
    if is_lifted or is_lost or @is_set_down_after(fidget) { return true }
  }

  best.in_hand(board) > 0
    or best.replies.any(move => move.stops.has(square) and not board.has(move.from))
}

// Whether a piece is set down next, or once some of its captures have been cleared.
fn Search.is_set_down_after(self, fidget: Fidget) -> Bool {
  (best, later) = (@guesses[0], @cursor.recording.changes[fidget.end..])
  at = later.find_where(change => change.action is :place or not best.at_risk.has(change.square))
    else return false
  later[at].action is :place
    and (at == 0 or best.table.strays(later[at].board).has(later[at].square))
}

// Whether the only piece in hand goes on to touch a free square, and so can't have landed yet.
fn Search.is_still_held_after(self, fidget: Fidget) -> Bool {
  (best, later) = (@guesses[0], @cursor.recording.changes[fidget.end..].first_items(3))
  [touch, ..] = later else return false
  best.table.strays(touch.board).has(touch.square)
    and best.in_hand(touch.board) <= 0
    and later.first_where(change => change.action is :lift)?.square == touch.square
}

fn Search.advance(edit self, is_free: Bool = false) {
  @cursor.sense()
  change = @cursor.recording.changes[@cursor.at]
  if not @cursor.is_in_transit() and @end_of_slide() is some(end) { @cursor.lands_at = end }
  if @end_of_second_thought() is some(end) { @cursor.lands_at = max(@cursor.lands_at, end) }
  is_at_rest = @cursor.is_at_rest()
  var stopped = @cheapest_stop()
  if @cursor.is_packing() { @charge_for_packed_stray(change.square) }
  var pending = @guesses.flat_map(guess => all_branches(@cursor, guess))
  if change.board == @cursor.rules.start.occupied() {
    trail = stopped.then(:set_up_again(@cursor.at + 1), 0)
    pending.push(Branch { table: Table.new(@cursor.rules.start), trail })
  }

  if @slide_to_settle() is some((move, start)) {
    @cursor.settled_at = @cursor.at
    pending.retain(branch => branch.trail.ends_with(move))

    // The piece may have landed already, and only been straightened roughly since.
    @guesses.retain(guess => {
      guess.has_moved_since(start) and guess.trail.ends_with(move) and not guess.was_taken_back
    })
  }

  var guesses = @merge(replace(edit @guesses, []), pending)
  if not (is_free or @cursor.is_in_transit()) {
    for edit guess in guesses { guess.charge(change.board, is_at_rest) }
    square_cost = costs.mismatch + if is_at_rest { costs.resting_mismatch } else { 0 }
    if not @cursor.is_packing() { stopped.cost += costs.ignored_squares * square_cost }
  }

  guesses = cheapest_guesses(guesses)

  // Giving up can't lose a settled slide.
  @stopped = if @cursor.settled_at == @cursor.at { none } else { stopped }
  cheapest = guesses.first()?.trail.cost else stopped.cost
  least = min(cheapest, @stopped?.cost else cheapest)
  guesses.retain(guess => guess.trail.cost <= least + cost_margin)
  @guesses = guesses
  @cursor.at += 1
}

fn cheapest_guesses(take guesses: List<Guess>) -> List<Guess> {
  guesses.sort_by(guess => guess.trail.cost)
  guesses.truncate(most_guesses)
  guesses
}

// Packing away a piece that a guess couldn't explain doesn't let the guess off.
fn Search.charge_for_packed_stray(edit self, square: Square) {
  board = @cursor.recording.board_before(@cursor.at)
  for edit guess in @guesses {
    if guess.table.strays(board).has(square) { guess.trail.cost += costs.packed_stray }
  }
}

// If a piece has just been set down and is then slid on, returns the change that ends the slide.
fn Search.end_of_slide(self) -> Int? {
  touchdown = try Touchdown.after(@cursor.recording, @cursor.at)
  var tracks = @tracks_through(touchdown)

  // Where no move leads, a piece can still be slid, to take a move back or to play an illegal one.
  before = @cursor.recording.board_before(@cursor.at - 1)
  if touchdown.left is some(from)
      and not tracks.any(track => track.leads(from, touchdown.square))
      and @guesses.first_where(guess => guess.table.strays(before).is_empty()) is some(best)
      and best.table.missing(before).is_empty() {
    tracks.push(Track.straight(@cursor.rules.board, from, touchdown.square))
  }

  tracks
    .filter_map(track => track.end_of_slide(@cursor.rules.board, @cursor.recording, touchdown))
    .max()
}

// If a piece has just made a move, and then tries another, returns the change that brings it back.
// That counts as one slide.
fn Search.end_of_second_thought(self) -> Int? {
  touchdown = try Touchdown.after(@cursor.recording, @cursor.at)
  detour = try Detour.at(@cursor.recording.changes, @cursor.at + 1, touchdown.square)
  for guess in @guesses {
    // If the piece was there already, it's only a stale guess that has it moving.
    if guess.table.position.occupied().difference(guess.at_risk).has(touchdown.square) { break }
    move = guess.replies.first_where(
      move => move.to == touchdown.square and touchdown.could_make(move)
    ) else continue
    return if detour.is_second_thought(move, guess.replies) { detour.back } else { none }
  }

  none
}

// Returns the moves that the piece could be making. It asks the cheapest guess that accounts for
// the piece, and any within a move's cost of that, since a stale one would see slides in other
// hands' work. An irregularity can be cheapest while a move is under way, so it looks past those.
fn Search.tracks_through(self, touchdown: Touchdown) -> List<Track> {
  var tracks = List<Track>(), least: Int? = none
  for guess in @guesses {
    if least is some(cost) and guess.trail.cost > cost + costs.move { break }

    // A guess that has more strays than the cheapest has missed a move.
    strays = guess.table.strays(touchdown.others)
    if not strays.difference(@guesses[0].table.strays(touchdown.others)).is_empty() { continue }
    found = guess.replies
      .filter(move => touchdown.could_make(move))
      .map(move => Track.of(@cursor.rules.board, move))
      .filter(track => track.squares.has(touchdown.square))
    accounts_for_it = not found.is_empty() or guess.table.position.occupied().has(touchdown.square)
    tracks.append(found)
    is_irregular = guess.trail.last_step() is some(:irregular(_))
    if accounts_for_it and not is_irregular and least is none { least = guess.trail.cost }
  }

  tracks
}

// Returns the legal move that a slide has just made, and the change that began it, if its piece
// will still be standing there when the opponent's move lands.
fn Search.slide_to_settle(self) -> (Move, Int)? {
  if @cursor.is_in_transit() { return none }
  touchdown = try Touchdown.after(@cursor.recording, @cursor.at)
  board = @cursor.recording.changes[@cursor.at].board
  for guess in @guesses {
    for move in guess.replies {
      if move.to != touchdown.square or not shows_made(board, move) { continue }
      after = move.applied_to(guess.table.position)
      if not touchdown.stands_until_reply(
        @cursor.rules.board, @cursor.recording, move.from, after,
      ) {
        continue
      }

      start = touchdown.start_of_slide(@cursor.rules.board, @cursor.recording, move) else continue
      if @is_likeliest_before(guess, move.from, start) and not @may_be_opponents(touchdown, after) {
        return (move, start)
      }
    }
  }

  none
}

// Whether this guess gave the best account of the board as a piece left `from`, at the change
// `start`. To one that has missed a move, other hands' work can look like a slide.
fn Search.is_likeliest_before(self, guess: Guess, from: Square, start: Int) -> Bool {
  // A piece that only got there since the last move is already partway through a slide.
  if not @cursor.recording.board_before(guess.turn_start).has(from) { return false }

  // What's sensed arriving before the piece has left may be another that was in the air.
  if @cursor.recording.changes[start].action is :place
      and not guess.table.missing(@cursor.recording.board_before(start)).is_empty() {
    return false
  }

  // Another guess may need that very change for its last move.
  likeliest = @guesses.filter(other => not other.has_moved_since(start)).min_by(other => {
    other.table.strays(@cursor.recording.board_before(max(start, other.turn_start))).count()
  })

  likeliest?.table == guess.table
}

// Whether the slide may have ended a step earlier, and this be an opponent's piece, which was
// already in the air or is sensed arriving first. What looks like the reply is then something else.
fn Search.may_be_opponents(self, touchdown: Touchdown, after: Position) -> Bool {
  (later, to) = (@cursor.recording.changes[@cursor.at + 1..], touchdown.square)
  next = later.first_where(
    change => change.action is :place and not touchdown.others.has(change.square)
  ) else return false
  lifted = after.pieces_of(after.to_move).difference(later[0].board)
  rivals = @guesses.flat_map(
    guess => guess.replies.filter(move => move.to == to and lifted.has(move.from))
  )

  if rivals.is_empty() { return false }

  // It may be the slid piece going back, if that was only straightened. Against a slide that kept
  // to its line, that takes a reply that isn't legal, and a rival from the next square.
  is_put_back = next.square == touchdown.left
  if is_put_back and @cursor.at != @cursor.lands_at { return true }
  if legal_moves(@cursor.rules, after).any(move => shows_made(next.board, move)) { return false }
  if is_put_back and rivals.any(move => @cursor.rules.board.are_neighbors(move.from, to)) {
    return true
  }

  // Or the slid piece was captured, and another of its side is making the move after that.
  rivals.any(move => move.is_capture())
    and not after.pieces_of(after.to_move.opponent()).difference(next.board).is_empty()
}

// Returns the cheapest way to have given up before the current change.
fn Search.cheapest_stop(self) -> Trail {
  var trails = List<Trail>()
  if @stopped is some(stopped) { trails.push(stopped) }
  if @guesses.min_by(guess => guess.trail.cost + @cost_of_stopping(guess)) is some(best) {
    trails.push(best.trail.then(:stopped(@cursor.at), @cost_of_stopping(best)))
  }

  trails.min_by(trail => trail.cost) else panic("a search always has a guess or a stop")
}

// A game that's packed away is judged as if the log had ended there.
fn Search.cost_of_stopping(self, guess: Guess) -> Int {
  board = @cursor.recording.board_before(@cursor.at)
  if @cursor.is_packing() {
    guess.final_cost(board)
  } else {
    costs.stop + guess.uncleared_cost(board)
  }
}

// Adds the branches, and any that follow from them at once, keeping the cheapest for each table.
fn Search.merge(self, take guesses: List<Guess>, take pending: List<Branch>) -> List<Guess> {
  var cheapest = Map<Table, Guess>()
  for guess in take guesses { cheapest[guess.table] = guess }
  while pending.pop() is some(branch) {
    if cheapest.get(branch.table) is some(rival) and rival.trail.cost <= branch.trail.cost {
      continue
    }

    guess = Guess.new(@cursor.rules, branch.table, branch.trail)
    pending.append(all_branches(@cursor, guess))
    cheapest[guess.table] = guess
  }

  cheapest.values()
}

fn Search.best_trail(self) -> Trail {
  board = @cursor.recording.board_before(@cursor.at)
  var trails = @guesses.map(guess => guess.trail.charged(guess.final_cost(board)))
  if @stopped is some(stopped) { trails.push(stopped) }
  trails.min_by(trail => trail.cost) else panic("a search always has a guess or a stop")
}
