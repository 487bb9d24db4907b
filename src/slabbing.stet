// Chooses the parallel cuts that divide the wood into slabs, for one direction.
import ./edging { Board, Edger, Kerf }
import ./prices { Dimension, Offer }
import ./profiles { Profile }

// `bottom` is a height in the turned log, and the boards run from left to right.
pub data Slab { bottom: Int, thickness: Dimension, boards: List<Board> }

pub fn Slab.top(self) -> Int { @bottom + @thickness }
pub fn Slab.value(self) -> Int { @boards.sum(board => board.value) }

// The slabs run from the top down, and there's room for the blade between any two boards.
pub spec fn are_spaced(slabs: [Slab], kerf: Int) -> Bool {
  every i in 0..slabs.size {
    edging.are_spaced(slabs[i].boards, kerf) and every j in 0..i {
      slabs[i].bottom + slabs[i].thickness + kerf <= slabs[j].bottom
    }
  }
}

pub spec fn have_best_offers(slabs: [Slab], offers: [Offer]) -> Bool {
  every slab in slabs { edging.have_best_offers(slab.boards, slab.thickness, offers) }
}

// What's worked out once for a piece of log, and then used in every direction.
pub type Slabber { pub readonly offers: List<Offer>, pub readonly kerf: Kerf, edgers: List<Edger> }
  claim every edger in @edgers { edger.is_made_from(@offers) }

// No slab may be wider than `max_room`.
pub fn Slabber.new(offers: [Offer], kerf: Kerf, max_room: Size) -> Slabber {
  claim result.offers == offers and result.kerf == kerf

  var edgers = List<Edger>()
  for offer in offers {
    if not edgers.any(edger => edger.thickness == offer.thickness) {
      edgers.push(Edger(offer.thickness, offers, kerf, max_room))
    }
  }

  Slabber { offers, kerf, edgers }
}

// The most valuable slabs that fit. Of those, it finds the ones that take the fewest cuts.
pub fn Slabber.saw(self, profile: Profile) -> List<Slab> {
  claim are_spaced(result, @kerf) and have_best_offers(result, @offers)

  picks = center(pick_slabs(profile, @edgers, @kerf), profile, @edgers, @kerf)
  picks.map(pick => Slab {
    bottom: profile.bottom + pick.row,
    thickness: pick.thickness,
    boards: edging.lay_out(pick.chosen, profile.room(pick.row, pick.thickness), @kerf),
  })
}

// A slab whose bottom is at this row of the profile, and the boards that it'll yield. `edger` is
// the index of the edger for its thickness.
data Pick { row: Int, thickness: Dimension, edger: Int, chosen: List<Offer> }

spec fn are_apart(picks: [Pick], kerf: Int) -> Bool {
  every i in 0..picks.size {
    every j in 0..i { picks[i].row + picks[i].thickness + kerf <= picks[j].row }
  }
}

spec fn Pick.is_edged(self, edgers: [Edger]) -> Bool {
  0 <= @edger < edgers.size
    and edgers[@edger].thickness == @thickness
    and every offer in @chosen { edging.is_best_offer(offer, edgers[@edger].offers) }
}

// Slabs for another to go on. `top` is the row where the highest of them ends. `cuts` counts the
// cut under that next slab, which it shares with the highest one if they're just a blade apart.
data Stack { value: Int, cuts: Int, top: Int? }

const no_slabs = Stack { value: 0, cuts: 1, top: none }

fn Stack.beats(self, other: Stack) -> Bool {
  @value > other.value or (@value == other.value and @cuts < other.cuts)
}

// Works up the rows, finding the best stack that ends at or below each. Then it reads the best of
// all back from the top down.
fn pick_slabs(profile: Profile, edgers: [Edger], kerf: Kerf) -> List<Pick> {
  claim are_apart(result, kerf) and every pick in result { pick.is_edged(edgers) }

  var stacks = List<Stack>(), top_edgers = List<Int>(), best = no_slabs
  for top in 0..profile.rows.size {
    invariant stacks.size == top and (best.top else 0) <= top
    invariant every row, stack in stacks { (stack.top else 0) <= row }

    var here = no_slabs, top_edger = 0
    for index, edger in edgers {
      row = top - edger.thickness
      if row < 0 { continue }
      value = edger.value(profile.room(row, edger.thickness).width())
      if value == 0 { continue }
      below = stack_below(stacks, row, kerf)
      stack = Stack { value: below.value + value, cuts: below.cuts + 1, top }
      if stack.beats(here) { (here, top_edger) = (stack, index) }
    }

    stacks.push(if here.beats(best) { here } else { best })
    top_edgers.push(top_edger)
    with_gap = Stack { ..here, cuts: here.cuts + 1 }
    if with_gap.beats(best) { best = with_gap }
  }

  var picks = List<Pick>(), rest = best
  while rest.top is some(top) {
    // What's left of the stack ends at least a blade below every slab that's been picked.
    invariant if rest.top is some(next) {
      every pick in picks { next + kerf <= pick.row }
    }

    edger = edgers[top_edgers[top]]
    row = top - edger.thickness
    chosen = edger.choose(profile.room(row, edger.thickness).width())
    picks.push(Pick { row, thickness: edger.thickness, edger: top_edgers[top], chosen })
    rest = stack_below(stacks, row, kerf)
  }

  picks
}

fn stack_below(stacks: [Stack], row: Int, kerf: Kerf) -> Stack {
  if row >= kerf { stacks[row - kerf] } else { no_slabs }
}

// Moves the slabs together until they have as much room to rise as to fall. A slab that has moved
// may hold wider boards of the same value, and those have less room, so they're centered again.
// Boards only ever get wider, so this ends.
fn center(take picks: List<Pick>, profile: Profile, edgers: [Edger], kerf: Kerf) -> List<Pick> {
  proved require are_apart(picks, kerf) and every pick in picks { pick.is_edged(edgers) }
  claim are_apart(result, kerf) and every pick in result { pick.is_edged(edgers) }

  loop {
    lift = (leeway(picks, 1, profile, kerf) - leeway(picks, -1, profile, kerf)).floor_div(2)
    if lift == 0 { return picks }
    picks = picks.map(pick => Pick {
      ..pick,
      row: pick.row + lift,
      chosen: edgers[pick.edger].choose(profile.room(pick.row + lift, pick.thickness).width()),
    })
  }
}

// How many steps the slabs can move together, with all their boards still fitting.
fn leeway(picks: [Pick], step: Int, profile: Profile, kerf: Kerf) -> Int {
  var steps = 0
  while not picks.is_empty()
      and picks.all(pick => pick.fits_at(pick.row + (steps + 1) * step, profile, kerf)) {
    steps += 1
  }

  steps
}

fn Pick.fits_at(self, row: Int, profile: Profile, kerf: Kerf) -> Bool {
  row >= 0
    and row + @thickness < profile.rows.size
    and edging.width_needed(@chosen, kerf) <= profile.room(row, @thickness).width()
}

// The height of the blade's lower face for each cut, from the top down.
pub fn blade_heights(slabs: [Slab], kerf: Kerf) -> List<Int> {
  // Both faces of every slab are sawn, and no cut takes anything from a slab.
  claim every slab in slabs { result.has(slab.top()) and result.has(slab.bottom - kerf) }
  claim if are_spaced(slabs, kerf) {
    every height in result {
      every slab in slabs { height >= slab.top() or height + kerf <= slab.bottom }
    }
  }

  var heights = List<Int>()
  for slab in slabs {
    if heights.last() != slab.top() { heights.push(slab.top()) }
    heights.push(slab.bottom - kerf)
  }

  heights
}
