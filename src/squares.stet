// Squares, and sets of them.

pub const most_squares = 256

// Squares go by their numbers in draughts notation, which start at 1.
pub type Square = Int where 1 <= it <= most_squares

// A set of squares. It has one bit for each, since the search copies and compares a great many.
pub type Squares { words: [u64; 4] }

fn word_of(square: Square) -> Int { (square - 1) / 64 }
fn bit_of(square: Square) -> u64 { u64(1) << ((square - 1) % 64) }

pub fn Squares.empty() -> Squares { Squares { words: [0; 4] } }

pub fn Squares.of(members: [Square]) -> Squares {
  var set = Squares.empty()
  for square in members { set = set.adding(square) }
  set
}

pub fn Squares.has(self, square: Square) -> Bool { (@words[word_of(square)] & bit_of(square)) != 0 }

pub fn Squares.adding(self, square: Square) -> Squares {
  var words = @words
  words[word_of(square)] |= bit_of(square)
  Squares { words }
}

pub fn Squares.removing(self, square: Square) -> Squares {
  @difference(Squares.empty().adding(square))
}

pub fn Squares.union(self, other: Squares) -> Squares { @combine(other, (a, b) => a | b) }
pub fn Squares.intersection(self, other: Squares) -> Squares { @combine(other, (a, b) => a & b) }
pub fn Squares.difference(self, other: Squares) -> Squares { @combine(other, (a, b) => a & ~b) }

fn Squares.combine(self, other: Squares, join: fn(u64, u64) -> u64) -> Squares {
  (a, b) = (@words, other.words)
  Squares { words: [join(a[0], b[0]), join(a[1], b[1]), join(a[2], b[2]), join(a[3], b[3])] }
}

pub fn Squares.is_empty(self) -> Bool { self == Squares.empty() }
pub fn Squares.count(self) -> Int { @words.sum(word => word.count_ones()) }

// Returns the members in rising order.
pub fn Squares.list(self) -> List<Square> {
  var members = List<Square>()
  for index, word in @words {
    var rest = word
    while rest != 0 {
      members.push(index * 64 + rest.trailing_zeros() + 1)
      rest &= rest - 1
    }
  }

  members
}

pub Squares is Shown {
  fn text(self) -> Text { @list().map(square => "{square}").join(", ") }
}

test "it behaves as a set" (left: List<Square>, right: List<Square>, square: Square) {
  (a, b) = (Squares.of(left), Squares.of(right))
  (model_a, model_b) = (Set.of(left), Set.of(right))
  expect a.has(square) == left.has(square)
  expect a.count() == model_a.size and a.is_empty() == left.is_empty()
  expect a.removing(square).list() == model_a.keys().filter(at => at != square).sorted()
  expect a.union(b).list() == model_a.union(model_b).keys().sorted()
  expect a.intersection(b).list() == model_a.intersection(model_b).keys().sorted()
  expect a.difference(b).list() == model_a.difference(model_b).keys().sorted()
}
