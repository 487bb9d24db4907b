import ./samples { UpTo }

fn offer(width: Int, value: Int) -> Offer { Offer { thickness: 10, width, value } }

fn widths(offers: [Offer], kerf: Kerf, room: Size) -> List<Int> {
  Edger(10, offers, kerf, room).choose(room).map(chosen => Int(chosen.width))
}

test "the blade is allowed for between boards, but not outside them" {
  expect widths([offer(100, 5)], 3, 99) == []
  expect widths([offer(100, 5)], 3, 100) == [100]
  expect widths([offer(100, 5)], 3, 202) == [100]
  expect widths([offer(100, 5)], 3, 203) == [100, 100]
}

test "two narrow boards can beat a wide one, and a tie goes to the wide one" {
  expect widths([offer(50, 4), offer(90, 7)], 3, 103) == [50, 50]
  expect widths([offer(50, 4), offer(90, 8)], 3, 103) == [90]
}

test "another thickness isn't used" {
  expect widths([Offer { thickness: 20, width: 10, value: 9 }], 3, 100) == []
}

test "boards are centered in their room" {
  boards = lay_out([offer(100, 5), offer(50, 2)], Span { left: -100, right: 73 }, 3)
  expect boards.map(board => (board.left, board.right())) == [(-90, 10), (13, 63)]
}

test "matches trying every count of every width" (
  sizes: [(UpTo<20>, UpTo<20>); 3],
  kerf: UpTo<20>,
) {
  offers = sizes.map(((width, value)) => offer(10 + width, 1 + value))
  edger = Edger(10, offers, kerf, 60)
  for room in -1..=60 {
    var most = 0
    for counts in 1..7 * 7 * 7 {
      (a, b, c) = (counts % 7, counts / 7 % 7, counts / 49)
      wood = a * offers[0].width + b * offers[1].width + c * offers[2].width
      if wood + (a + b + c - 1) * kerf <= room {
        most = max(most, a * offers[0].value + b * offers[1].value + c * offers[2].value)
      }
    }

    boards = lay_out(edger.choose(room), Span { left: 0, right: room }, kerf)
    expect edger.value(room) == most and boards.sum(board => board.value) == most
    expect boards.all(board => board.left >= 0 and board.right() <= room)
  }
}
