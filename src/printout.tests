// Reads a printed report back, with none of the code that writes one.
import ./position { Piece, Side }
import ./rulebook { Rulebook, Setup }

// Times are in tenths of a second.
pub data Printout {
  heading: Text,
  start: Setup? = none,
  rows: List<Row> = [],
  totals: List<(Side, Int)> = [],
  last: Setup? = none,
  stuck: Side? = none,
  score: Text? = none,
  notes: List<PrintedNote> = [],
}

// `routes` has each route's path, and what it takes. An irregular turn has `leaves` in their place.
pub data Row {
  number: Int,
  side: Side,
  thinking: Int?,
  routes: List<(List<Int>, List<Int>)> = [],
  leaves: Setup? = none,
}

pub data PrintedNote { number: Int, to_play: Side, line: Int, stamp: Text, body: List<Text> = [] }

// Panics at a line that has no place in a report.
pub fn read_report(report: Str) -> List<Printout> {
  var games = List<Printout>()
  for line in report.lines() {
    if line.starts_with("Game ") {
      games.push(Printout { heading: line })
    } else {
      games[games.size - 1].read_line(line)
    }
  }

  games
}

fn Printout.read_line(edit self, line: Str) {
  if line.starts_with("  ") and @notes.size > 0 {
    return @notes[@notes.size - 1].body.push(line[2..])
  }

  words = line.words().list()
  match words {
    [] | ["No", "moves."] | ["Move", "Side", "Thinking", "Played"] | ["For", "the", "arbiter"] => {}
    ["Starting", "position:", fen] => @start = read_fen(fen)
    ["Final", "position:", fen] => @last = read_fen(fen)
    ["Result:", score] => @score = score
    [side, "has", "no", "move", "left."] => @stuck = read_side(side)
    ["Thinking", "time:", _, _, _, _] =>
      @totals = [2, 4].map(at => (read_side(words[at]), read_time(words[at + 1].trim_suffix(","))))
    ["Move", number, side, "to", "play", "(line", at, "at", stamp] => @notes.push(PrintedNote {
      number: read_number(number),
      to_play: read_side(side),
      line: read_number(at),
      stamp: stamp.trim_suffix(")"),
    })
    ["or", ..] => @rows[@rows.size - 1].routes.push(read_route(words[1..]))
    else => @rows.push(read_row(words))
  }
}

fn read_row(words: [Str]) -> Row {
  thinking: Int? = if words[2] == "unknown" { none } else { read_time(words[2]) }
  row = Row { number: read_number(words[0]), side: read_side(words[1]), thinking }
  match words[3..] {
    ["(irregular,", "leaving", fen] => Row { ..row, leaves: read_fen(fen.trim_suffix(")")) }
    else => Row { ..row, routes: [read_route(words[3..])] }
  }
}

fn read_route(words: [Str]) -> (List<Int>, List<Int>) {
  match words {
    [path] => (path.split('-').map(word => read_number(word)), [])
    [path, "takes", _, ..] =>
      (path.split('x').map(word => read_number(word)), words[2..].map(word => read_number(word)))
    else => panic("a move is a path, and what it takes")
  }
}

fn read_number(word: Str) -> Int {
  word.trim_suffix(",").to_int() else panic("{word} isn't a number")
}

fn read_side(word: Str) -> Side {
  Side.from_name(word.lower_ascii()) else panic("{word} isn't a side")
}

fn read_time(word: Str) -> Int {
  (minutes, some(rest)) = word.cut(':') else panic("a time has minutes")
  if rest.size != 4 or rest[2] != '.' or rest[0] > '5' { panic("{rest} isn't from 00.0 to 59.9") }
  read_number(minutes) * 600 + read_number(rest.replace(".", ""))
}

pub fn read_fen(fen: Str) -> Setup {
  [turn, white, black] = fen.split(':').list() else panic("FEN has three parts")
  var pieces = Map<Int, Piece>()
  for list in [white, black] {
    for item in list[1..].split(',') {
      if item.is_empty() { continue }
      (first, last) = item.trim_prefix("K").cut('-')
      for square in read_number(first)..=read_number(last else first) {
        pieces[square] = Piece { side: side_of_letter(list[0]), is_king: item.starts_with("K") }
      }
    }
  }

  Setup { to_move: side_of_letter(turn[0]), pieces }
}

fn side_of_letter(letter: u8) -> Side {
  match letter.lower_ascii() {
    'w' => :white
    'b' => :black
    else => panic("a side's letter is W or B")
  }
}

// Each row's squares are numbered on from its label, and have to be drawn in their own columns.
pub fn read_diagram(book: Rulebook, lines: [Text]) -> Map<Int, Piece> {
  var pieces = Map<Int, Piece>(), drawn = List<(Int, Int)>()
  for row, line in lines {
    expect read_number(line[..3].trim()) == drawn.size + 1
    for at, letter in line.bytes[5..] {
      if letter == ' ' { continue }
      drawn.push((row, at / 2))
      if letter == '.' { continue }
      pieces[drawn.size] = Piece { side: side_of_letter(letter), is_king: letter is 'W' | 'B' }
    }
  }

  expect drawn == book.cells
  pieces
}
