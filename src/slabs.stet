// A slab and its boards, and the rules that claims about slabs are stated in.
import ./directions { Direction }
import ./edging { Board }
import ./prices { Dimension, Offer, Price }
import ./profiles { Profile }
import ./runs { Run, Stretch }

// `bottom` is a height in the turned log, and the boards run from left to right.
pub data Slab { bottom: Int, thickness: Dimension, run: Run, boards: List<Board> }

pub fn Slab.top(self) -> Int { @bottom + @thickness }
pub fn Slab.value(self) -> Int { @boards.sum(board => board.value) }

// The slabs run from the top down, and there's room for the blade between any two boards.
pub spec fn are_spaced(slabs: [Slab], kerf: Int) -> Bool {
  every i in 0..slabs.size {
    edging.are_spaced(slabs[i].boards, kerf) and every j in 0..i {
      slabs[i].bottom + slabs[i].thickness + kerf <= slabs[j].bottom
    }
  }
}

pub spec fn have_best_prices(slabs: [Slab], price_list: [Price]) -> Bool {
  every slab in slabs { has_best_prices(slab, price_list) }
}

// Whether each board has the best price that its size and the slab's length earn.
pub spec fn has_best_prices(slab: Slab, price_list: [Price]) -> Bool {
  every board in slab.boards {
    offer = Offer { thickness: slab.thickness, width: board.width, value: board.value }
    prices.is_best_price(price_list, offer, slab.run.length)
  }
}

// Whether these slabs and boards are one way to saw the stretches.
pub spec fn could_be_sawn(
  slabs: [Slab],
  stretches: [Stretch],
  direction: Direction,
  price_list: [Price],
  kerf: Int,
) -> Bool {
  are_spaced(slabs, kerf) and every slab in slabs {
    any stretch in stretches { could_come_from(slab, stretch, direction, price_list) }
  }
}

// Whether each board is in the stretch's wood at both of its faces, and has the value of some offer
// for the stretch's length.
pub spec fn could_come_from(
  slab: Slab,
  stretch: Stretch,
  direction: Direction,
  price_list: [Price],
) -> Bool {
  is_in_wood(slab, Profile(stretch.wood, direction))
    and is_offered(slab, prices.offers(price_list, stretch.run.length))
}

pub spec fn is_offered(slab: Slab, offers: [Offer]) -> Bool {
  every board in slab.boards {
    offers.has(Offer { thickness: slab.thickness, width: board.width, value: board.value })
  }
}

pub spec fn is_in_wood(slab: Slab, profile: Profile) -> Bool {
  (lower, upper) = (slab.bottom - profile.bottom, slab.bottom + slab.thickness - profile.bottom)
  0 <= lower and upper < profile.rows.size and every board in slab.boards {
    profile.rows[lower].left <= board.left
      and board.left + board.width <= profile.rows[lower].right
      and profile.rows[upper].left <= board.left
      and board.left + board.width <= profile.rows[upper].right
  }
}

pub spec fn worth(slabs: [Slab]) -> Int { slabs.sum(slab => edging.worth(slab.boards)) }
