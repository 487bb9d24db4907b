// Chooses the parallel cuts that divide the wood into slabs, for one direction.
part proofs/slabbing

import ./edging { Board, Edger, Kerf }
import ./prices { Dimension, Offer }
import ./profiles { Profile }
import ./runs { Run }

// `bottom` is a height in the turned log, and the boards run from left to right.
pub data Slab { bottom: Int, thickness: Dimension, run: Run, boards: List<Board> }

pub fn Slab.top(self) -> Int { @bottom + @thickness }
pub fn Slab.value(self) -> Int { @boards.sum(board => board.value) }

// The slabs run from the top down, and there's room for the blade between any two boards.
pub spec fn are_spaced(slabs: [Slab], kerf: Int) -> Bool {
  every i in 0..slabs.size {
    edging.are_spaced(slabs[i].boards, kerf) and every j in 0..i {
      slabs[i].bottom + slabs[i].thickness + kerf <= slabs[j].bottom
    }
  }
}

pub spec fn have_best_offers(slabs: [Slab], offers: [Offer]) -> Bool {
  every slab in slabs { edging.have_best_offers(slab.boards, slab.thickness, offers) }
}

// Whether these slabs and boards are one way to saw the wood. They're a blade apart, each board has
// some offer's value, and it's in the wood at both of its faces.
pub spec fn could_be_sawn(slabs: [Slab], profile: Profile, offers: [Offer], kerf: Int) -> Bool {
  are_spaced(slabs, kerf) and every slab in slabs {
    is_in_wood(slab, profile) and every board in slab.boards {
      offers.has(Offer { thickness: slab.thickness, width: board.width, value: board.value })
    }
  }
}

pub spec fn is_in_wood(slab: Slab, profile: Profile) -> Bool {
  (lower, upper) = (slab.bottom - profile.bottom, slab.bottom + slab.thickness - profile.bottom)
  0 <= lower and upper < profile.rows.size and every board in slab.boards {
    profile.rows[lower].left <= board.left
      and board.left + board.width <= profile.rows[lower].right
      and profile.rows[upper].left <= board.left
      and board.left + board.width <= profile.rows[upper].right
  }
}

pub spec fn worth(slabs: [Slab]) -> Int { slabs.sum(slab => edging.worth(slab.boards)) }

// What's worked out once for a piece of log, and then used in every direction.
pub type Slabber { pub readonly offers: List<Offer>, pub readonly kerf: Kerf, edgers: List<Edger> }
  claim every edger in @edgers { edger.is_made_from(@offers) and edger.kerf == @kerf }
  claim every offer in @offers {
    any edger in @edgers { edger.thickness == offer.thickness }
  }

// No slab may be wider than `max_room`.
pub fn Slabber.new(offers: [Offer], kerf: Kerf, max_room: Size) -> Slabber {
  claim result.offers == offers and result.kerf == kerf

  var edgers = List<Edger>()
  for offer in offers {
    if not edgers.any(edger => edger.thickness == offer.thickness) {
      edgers.push(Edger(offer.thickness, offers, kerf, max_room))
    }
  }

  Slabber { offers, kerf, edgers }
}

// The most valuable slabs that fit. Of those, it finds the ones that take the fewest cuts.
pub fn Slabber.saw(self, profile: Profile, run: Run) -> List<Slab> {
  claim are_spaced(result, @kerf) and have_best_offers(result, @offers)
  claim every slab in result { slab.run == run }
  claim every rival: List<Slab> {
    if could_be_sawn(rival, profile, @offers, @kerf) { worth(rival) <= worth(result) }
  }

  picks = center(pick_slabs(profile, @edgers, @kerf), profile, @edgers, @kerf)
  prove every rival: List<Slab> {
    if could_be_sawn(rival, profile, @offers, @kerf) {
      suits_edgers(rival, profile, @edgers, @kerf)
    }
  } by {
    edgers_are_enough(self, rival, profile)
  }

  slabs = picks.map(pick => Slab {
    bottom: profile.bottom + pick.row,
    thickness: pick.thickness,
    run,
    boards: edging.lay_out(pick.chosen, profile.room(pick.row, pick.thickness), @kerf),
  })

  proof same_worth(slabs, picks)
  slabs
}

// A slab whose bottom is at this row of the profile, and the boards that it'll yield. `edger` is
// the index of the edger for its thickness.
data Pick { row: Int, thickness: Dimension, edger: Int, chosen: List<Offer> }

spec fn are_apart(picks: [Pick], kerf: Int) -> Bool {
  every i in 0..picks.size {
    every j in 0..i { picks[i].row + picks[i].thickness + kerf <= picks[j].row }
  }
}

spec fn Pick.is_edged(self, edgers: [Edger]) -> Bool {
  0 <= @edger < edgers.size
    and edgers[@edger].thickness == @thickness
    and every offer in @chosen { edging.is_best_offer(offer, edgers[@edger].offers) }
}

// Slabs for another to go on. `top` is the row where the highest of them ends. `cuts` counts the
// cut under that next slab, which it shares with the highest one if they're just a blade apart.
data Stack { value: Int, cuts: Int, top: Int? }

const no_slabs = Stack { value: 0, cuts: 1, top: none }

fn Stack.beats(self, other: Stack) -> Bool {
  @value > other.value or (@value == other.value and @cuts < other.cuts)
}

// Works up the rows, finding the best stack that ends at or below each. Then it reads the best of
// all back from the top down.
fn pick_slabs(profile: Profile, edgers: [Edger], kerf: Kerf) -> List<Pick> {
  proved require every edger in edgers { edger.kerf == kerf }
  claim are_apart(result, kerf) and every pick in result { pick.is_edged(edgers) }
  claim every rival: List<Slab> {
    if suits_edgers(rival, profile, edgers, kerf) { worth(rival) <= picked_worth(result) }
  }

  var stacks = List<Stack>(), top_edgers = List<Int>(), best = no_slabs
  for top in 0..profile.rows.size {
    invariant stacks.size == top and (best.top else 0) <= top
    invariant every row, stack in stacks { (stack.top else 0) <= row }
    invariant top_edgers.size == top and best.value == value_at(stacks, top - 1)
    invariant never_fall(stacks)

    // No slab could improve on the stack of a lower row.
    invariant every row in 0..top {
      every edger in edgers { is_unbeaten(stacks[row].value, row, edger, stacks, profile) }
    }

    // Each stack's value is that of real slabs.
    invariant is_built(best, stacks, top_edgers, profile, edgers)
    invariant every stack in stacks { is_built(stack, stacks, top_edgers, profile, edgers) }

    var here = no_slabs, top_edger = 0
    for index, edger in edgers {
      invariant every done in edgers[..index] {
        is_unbeaten(max(here.value, best.value), top, done, stacks, profile)
      }

      invariant if here.top is some(end) {
        end == top
          and 0 <= top_edger < edgers.size
          and tops_with(here.value, top, edgers[top_edger], stacks, profile)
      } else {
        here == no_slabs
      }

      row = top - edger.thickness
      if row < 0 { continue }
      value = edger.value(profile.room(row, edger.thickness).width())
      if value == 0 { continue }
      below = stack_below(stacks, row, kerf)
      stack = Stack { value: below.value + value, cuts: below.cuts + 1, top }
      if stack.beats(here) { (here, top_edger) = (stack, index) }
    }

    stacks.push(if here.beats(best) { here } else { best })
    top_edgers.push(top_edger)
    with_gap = Stack { ..here, cuts: here.cuts + 1 }
    if with_gap.beats(best) { best = with_gap }
  }

  prove every rival: List<Slab> {
    if suits_edgers(rival, profile, edgers, kerf) { worth(rival) <= best.value }
  } by {
    nothing_beats(stacks, rival, stacks.size - 1, profile, edgers, kerf)
  }

  var picks = List<Pick>(), rest = best
  while rest.top is some(top) {
    // What's left of the stack ends at least a blade below every slab that's been picked.
    invariant if rest.top is some(next) {
      every pick in picks { next + kerf <= pick.row }
    }

    invariant is_built(rest, stacks, top_edgers, profile, edgers)
    invariant picked_worth(picks) + rest.value == best.value

    edger = edgers[top_edgers[top]]
    row = top - edger.thickness
    chosen = edger.choose(profile.room(row, edger.thickness).width())
    picks.push(Pick { row, thickness: edger.thickness, edger: top_edgers[top], chosen })
    rest = stack_below(stacks, row, kerf)
  }

  picks
}

fn stack_below(stacks: [Stack], row: Int, kerf: Kerf) -> Stack {
  if row >= kerf { stacks[row - kerf] } else { no_slabs }
}

// Moves the slabs together until they have as much room to rise as to fall. A slab that has moved
// may hold wider boards of the same value, and those have less room, so they're centered again.
// Boards only ever get wider, so this ends.
fn center(take picks: List<Pick>, profile: Profile, edgers: [Edger], kerf: Kerf) -> List<Pick> {
  proved require are_apart(picks, kerf) and every pick in picks { pick.is_edged(edgers) }
  proved require every edger in edgers { edger.kerf == kerf }
  claim are_apart(result, kerf) and every pick in result { pick.is_edged(edgers) }
  claim picked_worth(result) >= picked_worth(old picks)

  loop {
    invariant picked_worth(picks) >= picked_worth(old picks)

    lift = (leeway(picks, 1, profile, kerf) - leeway(picks, -1, profile, kerf)).floor_div(2)
    if lift == 0 { return picks }
    moved = picks.map(pick => Pick {
      ..pick,
      row: pick.row + lift,
      chosen: edgers[pick.edger].choose(profile.room(pick.row + lift, pick.thickness).width()),
    })

    prove every i in 0..picks.size { picks[i].worth() <= moved[i].worth() } by {
      edging.nothing_chosen_beats(
        edgers[picks[i].edger],
        picks[i].chosen,
        room_width(profile, picks[i].row + lift, picks[i].thickness),
      )
    }

    picks = moved
  }
}

// How many steps the slabs can move together, with all their boards still fitting.
fn leeway(picks: [Pick], step: Int, profile: Profile, kerf: Kerf) -> Int {
  proved require step == 1 or step == -1
  claim result >= 0
  claim every pick in picks {
    every row in min(pick.row + step, pick.row + result * step)
        ..max(pick.row + step, pick.row + result * step) + 1 {
      result == 0 or pick.fits(row, profile, kerf)
    }
  }

  var steps = 0
  while not picks.is_empty()
      and picks.all(pick => pick.fits_at(pick.row + (steps + 1) * step, profile, kerf)) {
    steps += 1
  }

  steps
}

fn Pick.fits_at(self, row: Int, profile: Profile, kerf: Kerf) -> Bool {
  claim result == @fits(row, profile, kerf)

  row >= 0
    and row + @thickness < profile.rows.size
    and edging.width_needed(@chosen, kerf) <= profile.room(row, @thickness).width()
}

// The height of the blade's lower face for each cut, from the top down.
pub fn blade_heights(slabs: [Slab], kerf: Kerf) -> List<Int> {
  // Both faces of every slab are sawn, and no cut takes anything from a slab.
  claim every slab in slabs { result.has(slab.top()) and result.has(slab.bottom - kerf) }
  claim if are_spaced(slabs, kerf) {
    every height in result {
      every slab in slabs { height >= slab.top() or height + kerf <= slab.bottom }
    }
  }

  var heights = List<Int>()
  for slab in slabs {
    if heights.last() != slab.top() { heights.push(slab.top()) }
    heights.push(slab.bottom - kerf)
  }

  heights
}
