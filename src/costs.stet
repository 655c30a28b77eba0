// What a guess pays for each thing that makes it less likely. The costs only matter against each
// other, so they're all here.

pub const mismatch = 2          // For each square that's wrong, after each change.
pub const resting_mismatch = 8  // And this as well, if the board then stays that way for a `rest`.
pub const taken_back = 10       // After each change, once the last move has been seen undone.
pub const move = 4              // For each move, so that noise isn't read as moves that cancel out.
pub const untidy_move = 6       // And for each square that's wrong as it's made.
pub const overlap = 3           // For a move that was sensed arriving before it was sensed leaving.

// And this, if what arrived was probably a captured piece going back.
pub const stale_arrival = 40
pub const traced_bonus = 8  // Taken off for a capture whose piece was set down at every stop.
pub const cut_short = 25  // For a step partway through a slide. It's less than a loose end costs.
pub const disguised = 25  // For a move that looks just like straightening.
pub const final_mismatch = 35  // For each square that's still wrong at the end.
pub const final_uncleared = 1  // For each captured piece that's still there at the end.
pub const irregular = 60  // For something that the rules don't allow.
pub const out_of_turn = 4  // And this as well, if it's a move by the wrong side.
pub const stop = 90  // For giving up on the game.

// From then on, each change costs as if this many squares were wrong.
pub const ignored_squares = 4
pub const packed_stray = 30  // For a stray that's packed away. It's less than leaving it costs.

// Taken off for each lift that a move needs, and that could be packing.
pub const unpacked_bonus = 10

pub const rest = 2s
