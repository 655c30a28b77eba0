{
  "board": { "rows": 8, "columns": 8, "squares": "every_square" },
  "start": "W:W41-56:B9-24",
  "men": {
    "move": ["forward", "sideways"],
    "capture": ["forward", "sideways"],
    "range": "short"
  },
  "kings": {
    "move": ["forward", "backward", "sideways"],
    "capture": ["forward", "backward", "sideways"],
    "range": "flying"
  },
  "capturing": "most_pieces",
  "captured_pieces_leave": "at_once",
  "crowning": "at_end_of_move"
}
