fn stamp(turn: Size) -> Stamp { Stamp { stream: :err, turn, since: 0, at: 0 } }

fn side_with(pieces: [Str]) -> Side {
  var side = Side(stamp(0), [], none)
  for turn, piece in pieces { side.add(piece, stamp(turn)) }
  side.catch_up(stamp(pieces.size), false)
  side
}

test "a piece is only made into lines when those before it have gone" {
  var side = side_with(["a\nb\n", "c\n", "d\n"])
  expect side.unread.size == 2
  expect side.next().line.text() == "a" and side.unread.size == 2
  expect side.next().line.text() == "b" and side.unread.size == 1
}

test "a chain's note is looked for in the later pieces, and no further" {
  var pieces: List<Str> = ["In file included from a.h:1,\n"]
  pieces.grow_by(each(1, 200), " from a.c:1:\n")
  var side = side_with(pieces + ["note: x\n", "y\n"])
  began = side.next().line.began
  expect side.next_destination(began) is some(:note(_))
  expect side.unread.size == 1
}
