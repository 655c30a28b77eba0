{
  "board": { "rows": 10, "columns": 10, "squares": "dark_left" },
  "start": "W:W31-50:B1-20",
  "men": {
    "move": ["diagonally_forward"],
    "capture": ["diagonally_forward", "diagonally_backward"],
    "range": "short"
  },
  "kings": {
    "move": ["diagonally_forward", "diagonally_backward"],
    "capture": ["diagonally_forward", "diagonally_backward"],
    "range": "flying"
  },
  "capturing": "most_pieces",
  "captured_pieces_leave": "after_the_move",
  "crowning": "at_end_of_move"
}
