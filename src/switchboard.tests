test "a line's id is given out again only after all the others" {
  var board = Switchboard()
  expect board.plug_in() == 1
  board.unplug(1, second(0))
  for id in 2..line_count { expect board.plug_in() == id }
  expect board.plug_in() == 0
  expect board.plug_in() == 1
  expect board.plug_in() is none
}

const board_number: Destination = :group("411")

fn second(n: Int) -> MonotonicTime { MonotonicTime.distant_past() + 1s * n }

// Lines 1 to 3 are a board's, and 4 to 7 are its callers'.
fn town() -> Switchboard {
  var board = Switchboard()
  for _ in 1..=7 { _ = board.plug_in() }
  for id in 1..=3 { board.join_group(id, "411") }
  board
}

test "a call skips the lines that are taken" {
  var board = town()
  board.pick_up(2, second(0))
  expect board.dial(4, board_number, Offer {}, second(1)) == :rings(1)
  expect board.dial(5, board_number, Offer {}, second(1)) == :rings(3)
  expect board.dial(6, board_number, Offer {}, second(1)) == :busy
  board.hang_up(2)
  expect board.dial(6, board_number, Offer {}, second(1)) == :rings(2)
}

test "a line that doesn't answer isn't rung again until the others have been" {
  var board = town()
  for at, expected in [1, 2, 3, 1] {
    expect board.dial(4, board_number, Offer {}, second(at + 1)) == :rings(expected)
    board.hang_up(4)
  }
}

test "a line doesn't ring itself, and a number with no lines isn't busy" {
  var board = town()
  expect board.dial(1, :line(1), Offer {}, second(1)) == :busy
  expect board.dial(1, each(Destination.line(8), Destination.group("412")), Offer {}, second(1))
    == :no_lines
  expect board.dial(1, board_number, Offer {}, second(1)) == :rings(2)
}

test "a board's lines are listed by their own numbers, whatever order they came in" {
  var board = town()
  board.join_group(7, "411")
  board.unplug(1, second(0))
  expect board.list_lines("411").map(row => row.line) == [2, 3, 7]
}

test "a call doesn't ring a line twice, but does ring a new one that has an old one's id" {
  var board = town()
  board.unplug(3, second(0))
  expect board.dial(4, board_number, Offer {}, second(1), Patience { rings: 1 }) == :rings(1)
  for at in [7, 13] {
    board.move_if_due(4, second(at))
    expect board.state(4) == :calling(2)
  }

  board.unplug(1, second(14))
  for id in 8..=line_count { expect board.plug_in() == id % line_count }
  expect board.plug_in() == 1
  board.join_group(1, "411")
  board.move_if_due(4, second(19))
  expect board.state(4) == :calling(1)
}

test "S7 wins a tie with a move, however the line drops out" {
  var board = town()
  (fast, slow) = (Offer { slowest: :v32 }, Offer { fastest: :v22 })
  _ = board.dial(4, board_number, fast, second(1), Patience { rings: 2, ends: second(7) })
  at = each(6, 7)
  match each(0..3) {
    0 => board.unplug(1, second(at))
    1 => board.pick_up(1, second(at))
    else => expect board.answer(1, slow, second(at)) is none
  }

  expect board.state(4) == if at < 7 { :calling(2) } else { :unanswered }
  expect board.state(2) == if at < 7 { :ringing(4) } else { :on_hook }
}
