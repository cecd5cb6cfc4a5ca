test "a line's id is given out again only after all the others" {
  var board = Switchboard()
  expect board.plug_in() == 1
  board.unplug(1)
  for id in 2..line_count { expect board.plug_in() == id }
  expect board.plug_in() == 0
  expect board.plug_in() == 1
  expect board.plug_in() is none
}
