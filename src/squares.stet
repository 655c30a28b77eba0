// Squares, and sets of them.

pub const most_squares = 256

// Squares go by their numbers in draughts notation, which start at 1.
pub type Square = Int where 1 <= it <= most_squares

// A set of squares. It has one bit for each, since the search copies and compares a great many.
pub type Squares { words: [u64; 4] }

fn word_of(square: Square) -> Int { (square - 1) / 64 }
fn bit_of(square: Square) -> u64 { u64(1) << ((square - 1) % 64) }

pub fn Squares.empty() -> Squares { Squares { words: [0; 4] } }

pub fn Squares.of(members: [Square]) -> Squares {
  var set = Squares.empty()
  for square in members { set = set.adding(square) }
  set
}

pub fn Squares.has(self, square: Square) -> Bool { (@words[word_of(square)] & bit_of(square)) != 0 }

pub fn Squares.adding(self, square: Square) -> Squares {
  claim every other: Square { result.has(other) == (@has(other) or other == square) }

  var words = @words
  words[word_of(square)] |= bit_of(square)
  Squares { words }
}

pub fn Squares.removing(self, square: Square) -> Squares {
  @difference(Squares.empty().adding(square))
}

pub fn Squares.union(self, other: Squares) -> Squares { @combine(other, (a, b) => a | b) }
pub fn Squares.intersection(self, other: Squares) -> Squares { @combine(other, (a, b) => a & b) }
pub fn Squares.difference(self, other: Squares) -> Squares { @combine(other, (a, b) => a & ~b) }

fn Squares.combine(self, other: Squares, join: fn(u64, u64) -> u64) -> Squares {
  (a, b) = (@words, other.words)
  Squares { words: [join(a[0], b[0]), join(a[1], b[1]), join(a[2], b[2]), join(a[3], b[3])] }
}

pub fn Squares.is_empty(self) -> Bool { self == Squares.empty() }
pub fn Squares.count(self) -> Int { @words.sum(word => word.count_ones()) }

// Returns the members in rising order.
pub fn Squares.list(self) -> List<Square> {
  claim every square in result { @has(square) }

  var members = List<Square>()
  for index, word in @words {
    var rest = word
    while rest != 0 {
      invariant (rest & ~word) == 0 and every square in members { @has(square) }

      members.push(index * 64 + rest.trailing_zeros() + 1)
      rest &= rest - 1
    }
  }

  members
}

// A number that falls whenever a member is removed, to prove that a search ends.
pub spec fn Squares.weight(self) -> Int {
  claim result >= 0

  Int(@words[0]) + Int(@words[1]) + Int(@words[2]) + Int(@words[3])
}

pub proof fn taking_one_more(all: Squares, taken: Squares, square: Square) {
  require all.difference(taken).has(square)
  claim all.difference(taken.adding(square)).weight() < all.difference(taken).weight() by {
    cases word_of(square)
  }

  claim if taken.difference(all).is_empty() { taken.adding(square).difference(all).is_empty() } by {
    cases word_of(square)  // Without this, the proof takes a long search.
  }

  claim not taken.adding(square).is_empty()
}

pub proof fn members_of_sets(a: Squares, b: Squares, square: Square, other: Square) {
  claim a.difference(b).has(square) == (a.has(square) and not b.has(square))
  claim a.adding(other).has(square) == (a.has(square) or square == other)
  claim a.removing(other).has(square) == (a.has(square) and square != other)
}

pub proof fn a_part_overlaps(part: Squares, middle: Squares, whole: Squares) {
  require part.difference(middle).is_empty() and middle.difference(whole).is_empty()
  claim part.intersection(whole) == part
}

pub Squares is Shown {
  fn text(self) -> Text { @list().map(square => "{square}").join(", ") }
}

test "Squares behaves as a set" (left: List<Square>, right: List<Square>, square: Square) {
  (a, b) = (Squares.of(left), Squares.of(right))
  (model_a, model_b) = (Set.of(left), Set.of(right))
  expect a.has(square) == left.has(square)
  expect a.count() == model_a.size and a.is_empty() == left.is_empty()
  expect a.removing(square).list() == model_a.keys().filter(at => at != square).sorted()
  expect a.union(b).list() == model_a.union(model_b).keys().sorted()
  expect a.intersection(b).list() == model_a.intersection(model_b).keys().sorted()
  expect a.difference(b).list() == model_a.difference(model_b).keys().sorted()
}
