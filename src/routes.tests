import ./forks { Fork, Touches }
import ./notation { move_text }
import ./samples { Variant, games_of, log_of, recording_of }
import ./search { read_games }
import ./sentences { note_sentences }

// Returns the routes that fit the first move.
fn routes(shorthand: Str, variant: Variant = :international) -> Text {
  rules = variant.rules()
  recording = recording_of(rules, log_of(shorthand))
  reading = read_games(rules, recording)[0]
  :legal(move) = reading.plies[0].step else return "irregular"
  choice = Choice { rules, recording, reading, index: 0, before: recording.start, move }
  choice.fitting_routes().map(route => move_text(route)).sorted().join(" ")
}

// White's man can take four pieces by going around in either direction.
const circle = "W:W38:B5,22,23,32,33"

test "both ways around are shown, whatever order the pieces are cleared in" {
  cleared = each("-32 -22 -23 -33", "-33 -23 -22 -32", "-22 -33 -32 -23")
  expect routes("{circle} -38 +38 {cleared}") == "38x27x18x29x38 38x29x18x27x38"
}

test "a piece that's set down at every stop shows its route" {
  cleared = "-22 -23 -32 -33"
  expect routes("{circle} -38 +29 -29 +18 -18 +27 -27 +38 {cleared}") == "38x29x18x27x38"
  expect routes("{circle} -38 +27 -27 +18 -18 +29 -29 +38 {cleared}") == "38x27x18x29x38"
}

test "some of the stops, or a route that was only tried out, rule nothing out" {
  touches = each("+29 -29", "+29 -29 +18 -18 +27 -27 +38 -38")
  expect routes("{circle} -38 {touches} -22 -23 -32 -33 +38") == "38x27x18x29x38 38x29x18x27x38"
}

test "a king could have landed on any square between two pieces" {
  line = "W:WK46:B1,37,19"
  expect routes("{line} -46 +14 -37 -19") == "46x23x14 46x28x14 46x32x14"
  expect routes("{line} -46 +28 -28 +14 -37 -19") == "46x28x14"
  expect routes("{line} -46 +32 -32 +28 -28 +14 -37 -19") == "46x28x14 46x32x14"
}

// The man on 22 goes to 6 by the left, over 17 and 9, or by the right, over 18 and 10.
const fork = "W:W22,29:B4,9,10,17,18"

test "routes that take different pieces are told apart by what's cleared" {
  expect routes("{fork} -22 +6", :english) == "22x13x6 22x15x6"
  expect routes("{fork} -22 +6 -10", :english) == "22x15x6"
  expect routes("{fork} -22 +6 -17 -9", :english) == "22x13x6"
  expect routes("{fork} -22 +6 -4 +8 -18 -10", :english) == "22x15x6"
  expect routes("{fork} -22 +6 -10 +10 -17 +17", :english) == "22x13x6 22x15x6"
}

test "pieces that are packed away aren't being cleared" {
  order = each("-29 -4 -6 -9 -10 -17 -18", "-9 -4 -17 -6 -10 -18 -29", "-4 -9 -17 -10")
  expect routes("{fork} -22 +6 20s {order}", :english) == "22x13x6 22x15x6"
  expect routes("{fork} -22 +6 -17 -9 20s -10 -18 -6 -29 -4", :english) == "22x13x6"
}

test "routes whose pieces aren't cleared are told apart by the moves that follow" {
  expect routes("{fork} -22 +6 -4 +8", :english) == "22x13x6 22x15x6"
  expect routes("{fork} -22 +6 -18 +23", :english) == "22x13x6"
}

test "what's cleared tells routes apart even if an illegal move follows" {
  (illegal, later) = ("9s -4 +12 9s", "-29 +25 9s -12 +16")
  expect routes("{fork} -22 +6 -17 -9 {illegal} {later}", :english) == "22x13x6"
  expect routes("{fork} -22 +6 {illegal} -17 -9 {later}", :english) == "22x13x6"
  expect routes("{fork} -22 +6 {illegal} {later}", :english) == "22x13x6 22x15x6"
}

test "both routes are shown if either of two lifted pieces could have made the reply" {
  expect routes("{fork} -22 +6 -9 -10 +14", :english) == "22x13x6 22x15x6"
}

test "both routes are shown if the last reply looks like straightening while captures are cleared" {
  start = "W:WK30,20:B12,K31,3,26,17,11,K15,4"
  expect routes("{start} -30 +21 3s -15 -11 +15", :brazilian) == "30x16x7x21 30x19x10x21"
  expect routes("{start} -30 +21 3s -15 +15 -11", :brazilian) == "30x16x7x21"
}

test "a slide that crosses its own square still shows its route" {
  slide = "-32 +19 -19 +8 -8 +21 -21 +32 -32 +43 -43 +30"
  expect routes("W:WK32:B12,13,27,28,34,37 {slide}") == "32x19x8x21x43x30"

  // Here that square is a stop of one route, and the other only crosses it.
  either = "-22 +31 -31 +20 -20 +11 -11 +18 -18 +22 -22 +29"
  expect routes("B:W15,16,25,26,27:BK22 {either}", :russian)
    == "22x31x20x11x18x29 22x31x20x11x22x29"
}

test "a piece that's put back hasn't crossed its own square" {
  tried = "-17 +26 -26 +12 -12 +3 -3 +21 -21 +17"
  expect routes("W:WK17:B8,10,16,22,25,27 {tried} -17 +21 -21 +30", :brazilian)
    == "17x26x12x3x21x30 17x31x20x7x21x30"
}

test "a square that's touched while the piece is still at home isn't its stop" {
  expect routes("W:WK46:B1,37,19 +28 -28 -46 +14 -37 -19") == "46x23x14 46x28x14 46x32x14"
}

test "a square that was touched before the last move isn't a stop" {
  rules = Rules { ..Variant.russian.rules(), capturing: :optional }
  tried = each("-22 +31 -31 +20 -20 +11 -11 +22", "-22 +11 -11 +20 -20 +31 -31 +22")
  log = log_of("W:W15,16,25,26,27,32:BK22 {tried} -32 +28 9s -22 +29 -15 -16 -25 -26 -27")
  turns = games_of(rules, log)[0].sheet.turns
  expect turns[1].routes.map(route => move_text(route)).sorted()
    == ["22x11x20x31x22x29", "22x31x20x11x18x29", "22x31x20x11x22x29"]
}

test "a route that ends where it began isn't shown while a piece that it takes is there" {
  start = "W:WK2:B6,7,14,15,16,24,25"
  expect routes("{start} -2 +2 -6 -7 -14 -15 -16 -25", :mirrored_casual)
    == "2x11x38x20x9x18x2 2x18x9x20x38x11x2"
}

test "an illegal move rules out a route that took its piece" {
  expect routes("{fork} -22 +6 9s -18 +28 9s -29 +25", :english) == "22x13x6"
}

// Expects the model's routes, each once, and a note just if they leave different positions. There's
// another just if the piece was only set down along routes that don't fit.
fn expect_the_models_routes(rules: Rules, played: Fork) {
  game = games_of(rules, log_of(played.shorthand))[0]
  var fitting = played.fitting_routes()

  // The capture that play really went on from may head the list, whatever the stops say.
  if played.miscleared is some(route)
      and route.notation() == move_text(game.sheet.turns[0].routes[0]) {
    fitting.push_unique(route)
  }

  expect game.sheet.turns[0].routes.map(route => move_text(route)).sorted()
    == fitting.map(route => route.notation()).sorted()
  expect game.notes.any(note => note.turn == 0 and note.concern is :unsure_capture)
    == fitting.any(route => route.after != fitting[0].after)

  sentences = game.notes.flat_map(note => note_sentences(game.sheet, note, :full))
  named = sentences
    .filter_map(sentence => sentence.strip_prefix("The piece was set down as in "))
    .flat_map(rest => rest.cut(',').0.split_text(" or ").map(route => "{route}"))
  expect named.sorted() == played.unfitting_traces().map(route => route.notation()).sorted()
}

test "the routes that are shown are just those that the model says fit" {
  set_time_limit(120s)
  (rules, touches, must_differ) = (each(Variant.all).rules(), each(Touches.all), each(false, true))
  var played = Fork.play(rules, each(0..60), touches, must_differ)
  played.play_on()
  expect_the_models_routes(rules, played)
}

test "the routes that are shown are the model's when an illegal move follows the capture" {
  set_time_limit(120s)
  rules = each(Variant.all).rules()
  var played = Fork.play(rules, each(0..60), :nowhere, must_differ: true)
  played.cheat()
  played.play_on()
  expect_the_models_routes(rules, played)
}

test "the routes that are shown are the model's when the pieces are packed away" {
  set_time_limit(120s)
  rules = each(Variant.all).rules()
  var played = Fork.play(rules, each(0..60), :nowhere, must_differ: true)
  played.play_on()
  played.pack_away()
  expect_the_models_routes(rules, played)
}

// Routes that need no reply fit too, which the model doesn't look for.
test "no route is hidden by a last reply that could be taken for no move" {
  set_time_limit(120s)
  rules = each(Variant.all).rules()
  var played = Fork.play(rules, each(0..100), :nowhere, must_differ: true)
  played.reply_in_disguise()
  game = games_of(rules, log_of(played.shorthand))[0]
  shown = game.sheet.turns[0].routes.map(route => move_text(route))
  for route in played.fitting_routes() { expect shown.has(route.notation()) }
}
