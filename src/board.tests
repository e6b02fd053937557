import ./live { Live }
import ./touches { Touches }
import ./windows { window_of }

test "a spot is due again when one of its threads moves" {
  window = window_of(["10 alloc 1 1\n20 alloc 2 1\n30 free 2", "5 free 1", "7 free 3"])
  var board = Board.new(window, [0, 0, 0], 1000)
  board.add(Touches.of(window, Live.new()).at_addresses())
  expect board.spots.map(spot => spot.threads()) == [[2], [0, 1]]
  expect board.clashing_spots() == [0, 1] and board.next_clash() is none

  board.move_to([0, 4, 0])
  expect board.next_clash()?.0 == 1 and board.next_clash() is none
  board.move_to([0, 6, 0])
  expect board.next_clash() is none and board.clashing_spots() == [0]
}

test "clashes in the last quarter of the view don't count until the logs have ended" {
  window = window_of([List.filled_by(100, time => "{time + 1} free {time}").join("\n")], 16)
  var board = Board.new(window, [1000], 1000)
  board.add(Touches.of(window, Live.new()).at_addresses())
  expect (board.cutoff, board.horizon, board.max_room()) == (1012, 1016, 4)
  expect board.clashing_spots().size == 12
}
