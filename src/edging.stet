// Chooses the boards to edge from one slab.
import ./prices { Dimension, Offer }
import ./profiles { Span }

// The width of the cut that the blade makes.
pub type Kerf = Int where 0 <= it <= 1000

// `left` is across the turned log, and `value` is in cents.
pub data Board { left: Int, width: Dimension, value: Int }

pub fn Board.right(self) -> Int { @left + @width }

pub spec fn are_spaced(boards: [Board], kerf: Int) -> Bool {
  every i in 0..boards.size {
    every j in 0..i { boards[j].left + boards[j].width + kerf <= boards[i].left }
  }
}

pub spec fn have_best_offers(boards: [Board], thickness: Dimension, offers: [Offer]) -> Bool {
  every board in boards {
    is_best_offer(Offer { thickness, width: board.width, value: board.value }, offers)
  }
}

// Whether the boards are a blade apart between `left` and `right`, each at some offer's value.
pub spec fn could_be_edged(
  boards: [Board],
  left: Int,
  right: Int,
  thickness: Dimension,
  offers: [Offer],
  kerf: Int,
) -> Bool {
  are_spaced(boards, kerf) and every board in boards {
    left <= board.left
      and board.left + board.width <= right
      and offers.has(Offer { thickness, width: board.width, value: board.value })
  }
}

pub spec fn worth(boards: [Board]) -> Int { boards.sum(board => board.value) }

// Whether this is one of the offers, and no other pays more for its size.
pub spec fn is_best_offer(offer: Offer, offers: [Offer]) -> Bool {
  offers.has(offer) and every other in offers {
    if other.thickness == offer.thickness and other.width == offer.width {
      other.value <= offer.value
    }
  }
}

// The most that a slab of one thickness can yield, for each width of slab. This is an unbounded
// knapsack, and it's solved once for all the slabs and directions of a piece.
pub type Edger {
  pub readonly thickness: Dimension,
  pub readonly offers: List<Offer>,
  pub readonly kerf: Kerf,
  best: List<Int>,
}
  claim every offer in @offers { offer.thickness == @thickness }
  claim is_unbeaten(@best, @best.size, @offers, @kerf) and never_falls(@best, @best.size)

// Whether each of the first `count` rooms is worth at least as much as any board that fits in it,
// together with the room that this leaves.
spec fn is_unbeaten(best: [Int], count: Int, offers: [Offer], kerf: Kerf) -> Bool {
  count <= best.size and every room in 1..count {
    every offer in offers {
      if offer.width <= room {
        offer.value + entry(best, room - offer.width - kerf) <= best[room]
      }
    }
  }
}

spec fn never_falls(best: [Int], count: Int) -> Bool {
  count <= best.size and every room in 0..count {
    best[room] >= 0 and every smaller in 0..room { best[smaller] <= best[room] }
  }
}

spec fn entry(best: [Int], room: Int) -> Int {
  if 0 < room < best.size { best[room] } else { 0 }
}

// Whether the edger has just those of the offers that are for its thickness.
pub spec fn Edger.is_made_from(self, offers: [Offer]) -> Bool {
  (every offer in @offers { offers.has(offer) }) and every offer in offers {
    if offer.thickness == @thickness { @offers.has(offer) }
  }
}

pub fn Edger.new(thickness: Dimension, all_offers: [Offer], kerf: Kerf, max_room: Size) -> Edger {
  claim result.thickness == thickness and result.kerf == kerf and result.is_made_from(all_offers)

  offers = all_offers.filter(offer => offer.thickness == thickness).sorted_by(offer => -offer.width)
  var best = List.filled(max_room + 1, 0)
  for room in 1..max_room + 1 {
    // No board could improve on a narrower room's value, and more room is never worth less.
    invariant is_unbeaten(best, room, offers, kerf) and never_falls(best, room)

    var most = best[room - 1]
    for i, offer in offers {
      invariant most >= best[room - 1]
      invariant every done in offers[..i] {
        if done.width <= room { done.value + entry(best, room - done.width - kerf) <= most }
      }

      if offer.width <= room {
        rest = room - offer.width - kerf
        most = max(most, offer.value + if rest > 0 { best[rest] } else { 0 })
      }
    }

    best[room] = most
  }

  Edger { thickness, offers, kerf, best }
}

// Whether the edger was made for a room as wide as this, and what it says that the room is worth.
pub spec fn Edger.covers(self, room: Int) -> Bool { room <= 0 or room < @best.size }

pub spec fn Edger.most(self, room: Int) -> Int {
  claim result >= 0

  entry(@best, room)
}

// No boards that can be edged from a room are worth more than that.
pub proof fn nothing_beats(edger: Edger, boards: [Board], left: Int, right: Int) {
  require could_be_edged(boards, left, right, edger.thickness, edger.offers, edger.kerf)
  require edger.covers(right - left)
  claim worth(boards) <= edger.most(right - left)
  decreases boards.size

  if boards.last() is some(last) {
    rest = boards[..boards.size - 1]
    nothing_beats(edger, rest, left, last.left - edger.kerf)
  }
}

// The same goes for boards that have been chosen, and not yet placed.
pub proof fn nothing_chosen_beats(edger: Edger, chosen: [Offer], room: Int) {
  require every offer in chosen { edger.offers.has(offer) }
  require edger.covers(room), chosen.sum(offer => offer.width + edger.kerf) - edger.kerf <= room
  claim chosen.sum(offer => offer.value) <= edger.most(room)
  decreases chosen.size

  if chosen.last() is some(last) {
    rest = chosen[..chosen.size - 1]
    nothing_chosen_beats(edger, rest, room - last.width - edger.kerf)
  }
}

pub fn Edger.value(self, room: Int) -> Int {
  claim @covers(room) and result == @most(room)

  if room > 0 { @best[room] } else { 0 }
}

// Boards that are worth `value(room)`, taking the widest first where there's a choice.
pub fn Edger.choose(self, room: Int) -> List<Offer> {
  claim every offer in result { is_best_offer(offer, @offers) }
  claim @covers(room) and result.sum(offer => offer.value) == @most(room)
  claim result.size == 0 or result.sum(offer => offer.width + @kerf) - @kerf <= room

  var chosen = List<Offer>(), left = room
  while @value(left) > 0 {
    invariant chosen.sum(offer => offer.value) + @most(left) == @most(room)
    invariant chosen.sum(offer => offer.width + @kerf) + left == room
    invariant if chosen.size == 0 { left == room } else { left + @kerf >= 0 and @covers(room) }

    offer = @offers.first_where(offer => {
      offer.width <= left and offer.value + @value(left - offer.width - @kerf) == @value(left)
    }) else panic("some board gave this room its value")

    chosen.push(offer)
    left -= offer.width + @kerf
  }

  chosen
}

// The room that the boards take side by side.
pub fn width_needed(chosen: [Offer], kerf: Kerf) -> Int {
  chosen.sum(offer => offer.width + kerf) - kerf
}

// Sets the boards a blade apart in the middle of the room, so that both edges have some to spare.
pub fn lay_out(chosen: [Offer], room: Span, kerf: Kerf) -> List<Board> {
  claim are_spaced(result, kerf)
  claim result.size == chosen.size and worth(result) == chosen.sum(offer => offer.value)
  claim every i, board in result {
    board.width == chosen[i].width and board.value == chosen[i].value
  }

  var boards = List<Board>(), left = room.left + (room.width() - width_needed(chosen, kerf)) / 2
  for i, offer in chosen {
    invariant worth(boards) == chosen[..i].sum(done => done.value)

    boards.push(Board { left, width: offer.width, value: offer.value })
    left += offer.width + kerf
  }

  boards
}
