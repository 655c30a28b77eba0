// Finds the moves that best explain a recording.
//
// A change can't be judged when it happens: a piece that's put down may be sliding on, and one
// that's lifted may be captured or only straightened. So the search keeps many guesses at the game
// so far. After each change, a guess pays for every square where it disagrees with the sensors. A
// right guess pays only while hands are on the board, and a wrong one goes on paying, so it's the
// later changes that decide. The cheapest guess at the end wins.
//
// No guess pays for straightening while a piece is held. It takes a reading to tell that from a
// landing where a captured piece stood, so a recording that has any is then read again without it.
import ./branches { Branch, all_branches, legal_branches, new_game }
import ./costs
import ./cursor { Cursor }
import ./evidence { Table }
import ./fidgets { Fidget, idle_changes, possible_fidgets, renumbered }
import ./guesses { Guess }
import ./landings { correct_landings, second_thought_landing }
import ./reading { Reading }
import ./recording { Recording }
import ./rules { Rules }
import ./settling { Slide, slide_to_settle }
import ./slides { Touchdown }
import ./straightening { Straightening }
import ./trail { Trail }

// A guess is dropped once it's this far behind, or this many others are ahead.
const cost_margin = 300
const most_guesses = 64

type Search {
  cursor: Cursor,
  possible_fidgets: List<Fidget?>,
  guesses: List<Guess>,        // The cheapest is first.
  stopped: Trail? = none,      // The cheapest guess that has given up.
  fidgets: List<Fidget> = [],  // Those that came while a piece was held.
}

// Returns a game, and one more for each time that the pieces are set up again.
pub fn read_games(rules: Rules, recording: Recording) -> List<Reading> {
  (readings, fidgets) = read_once(rules, recording)
  idle = idle_changes(recording, fidgets, readings)
  if idle.is_empty() { return readings }
  renumbered(read_once(rules, recording.without(idle)).0, recording, idle)
}

fn read_once(rules: Rules, recording: Recording) -> (List<Reading>, List<Fidget>) {
  first = Guess.new(rules, Table.new(recording.start), Trail.new())
  var search = Search {
    cursor: Cursor.new(rules, recording),
    possible_fidgets: possible_fidgets(recording),
    guesses: [first],
  }

  while search.cursor.at < recording.changes.size {
    search.pass_over_straightening()
    search.explain()
    search.cursor.at += 1
    search.pass_over_fidget()
  }

  var readings = search.best_trail().readings(rules, recording)
  for edit reading in readings { correct_landings(rules, recording, edit reading) }
  (readings, search.fidgets)
}

fn Search.pass_over_straightening(edit self) {
  straightening = Straightening.between_moves(@cursor, @guesses) else return

  // The first piece that's lifted is in hand until it's put back. So straightening others just then
  // is a fidget, and `pass_over_fidget` will be called too late to see it.
  if @possible_fidgets[@cursor.at + 1] is some(fidget) { @fidgets.push(fidget) }
  @pass_over(straightening)
}

fn Search.pass_over_fidget(edit self) {
  fidget = @possible_fidgets[@cursor.at] else return
  straightening = Straightening.while_held(@cursor, @guesses, fidget.end) else return
  @pass_over(straightening)

  // It ends early if the piece may have landed.
  @fidgets.push(Fidget { ..fidget, end: @cursor.at })
}

fn Search.pass_over(edit self, take straightening: Straightening) {
  while straightening.judge(@cursor, @guesses) is some(verdict) {
    match verdict {
      :ignored => {}
      :nothing_new => @cursor.sense()
      :possible_disguise(table) => @look_for_disguised_moves(table)
      :unlikely_landing => {
        @branch_out()
        @prune()
      }
      :likely_landing => @explain()
    }

    @cursor.at += 1
  }
}

fn Search.look_for_disguised_moves(edit self, straightened: Table) {
  @cursor.sense()
  pending = @guesses.flat_map(guess => {
    legal_branches(@cursor, guess, if guess.table == straightened { costs.disguised } else { 0 })
  })

  @merge(pending)
  @keep_cheapest()
}

// What's done at any change that isn't passed over.
fn Search.explain(edit self) {
  @branch_out()
  @charge()
  @prune()
}

// Adds a guess for each way that the game could have gone on at this change.
fn Search.branch_out(edit self) {
  @cursor.sense()
  touchdown = Touchdown.after(@cursor.recording, @cursor.at)
  if touchdown is some(piece) { @follow(piece) }
  stopped = @cheapest_stop()
  if @cursor.is_packing() { @charge_for_packed_stray() }
  var pending = @guesses.flat_map(guess => all_branches(@cursor, guess))
  if new_game(@cursor, stopped) is some(branch) { pending.push(branch) }
  @stopped = stopped
  if touchdown is some(piece) and slide_to_settle(@cursor, @guesses, piece) is some(slide) {
    @settle(slide, edit pending)
  }

  @merge(pending)
}

// Looks ahead for when a piece that has just been set down really lands.
fn Search.follow(edit self, touchdown: Touchdown) {
  if not @cursor.is_in_transit()
      and touchdown.slide_landing(@cursor.rules.board, @cursor.recording, @guesses) is some(at) {
    @cursor.lands_at = at
  }

  if second_thought_landing(@cursor.recording, @guesses, touchdown) is some(at) {
    @cursor.lands_at = max(@cursor.lands_at, at)
  }
}

// Drops every guess and branch that doesn't make this slide, even the one that has given up.
fn Search.settle(edit self, slide: Slide, edit pending: List<Branch>) {
  @cursor.settled_at = @cursor.at
  @stopped = none
  pending.retain(branch => branch.trail.ends_with(slide.move))

  // The piece may have landed already, and only been straightened roughly since.
  @guesses.retain(guess => {
    guess.has_moved_since(slide.start)
      and guess.trail.ends_with(slide.move)
      and not guess.was_taken_back
  })
}

// Adds the branches, and any that follow from them at once, keeping the cheapest for each table.
fn Search.merge(edit self, take pending: List<Branch>) {
  var cheapest = Map<Table, Guess>()
  guesses = replace(edit @guesses, [])
  for guess in take guesses { cheapest[guess.table] = guess }
  while pending.pop() is some(branch) {
    if cheapest.get(branch.table) is some(rival) and rival.trail.cost <= branch.trail.cost {
      continue
    }

    guess = Guess.new(@cursor.rules, branch.table, branch.trail)
    pending.append(all_branches(@cursor, guess))
    cheapest[guess.table] = guess
  }

  @guesses = cheapest.values()
}

// No guess pays partway through a slide, however long and slow it is, just as none would if the
// piece were carried.
fn Search.charge(edit self) {
  if @cursor.is_in_transit() { return }
  (board, is_at_rest) = (@cursor.change().board, @cursor.is_at_rest())
  for edit guess in @guesses { guess.charge(board, is_at_rest) }
  if @cursor.is_packing() { return }
  square_cost = costs.mismatch + if is_at_rest { costs.resting_mismatch } else { 0 }
  if edit @stopped is some(stopped) { stopped.cost += costs.ignored_squares * square_cost }
}

// Sorts the guesses, and drops those that are too far behind.
fn Search.prune(edit self) {
  @keep_cheapest()
  cheapest = @guesses.first()?.trail.cost else return
  least = min(cheapest, @stopped?.cost else cheapest)
  @guesses.retain(guess => guess.trail.cost <= least + cost_margin)
}

fn Search.keep_cheapest(edit self) {
  @guesses.sort_by(guess => guess.trail.cost)
  @guesses.truncate(most_guesses)
}

// Packing away a piece that a guess couldn't explain doesn't let the guess off.
fn Search.charge_for_packed_stray(edit self) {
  (square, board) = (@cursor.change().square, @cursor.recording.board_before(@cursor.at))
  for edit guess in @guesses {
    if guess.table.strays(board).has(square) { guess.trail.cost += costs.packed_stray }
  }
}

// Returns the cheapest way to have given up before the current change.
fn Search.cheapest_stop(self) -> Trail {
  var trails = List<Trail>()
  if @stopped is some(stopped) { trails.push(stopped) }
  if @guesses.min_by(guess => guess.trail.cost + @cost_of_stopping(guess)) is some(best) {
    trails.push(best.trail.then(:stopped(@cursor.at), @cost_of_stopping(best)))
  }

  trails.min_by(trail => trail.cost) else panic("a search always has a guess or a stop")
}

// A game that's packed away is judged as if the log had ended there.
fn Search.cost_of_stopping(self, guess: Guess) -> Int {
  board = @cursor.recording.board_before(@cursor.at)
  if @cursor.is_packing() {
    guess.final_cost(board)
  } else {
    costs.stop + guess.uncleared_cost(board)
  }
}

fn Search.best_trail(self) -> Trail {
  board = @cursor.recording.board_before(@cursor.at)
  var trails = @guesses.map(guess => guess.trail.charged(guess.final_cost(board)))
  if @stopped is some(stopped) { trails.push(stopped) }
  trails.min_by(trail => trail.cost) else panic("a search always has a guess or a stop")
}
