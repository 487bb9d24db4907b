// Why no other slabs are worth more. Each stack is worth at least as much as any slab that ends at
// its row, together with the stack below that slab, and some such slab does give it its value.
part of slabbing

spec fn Pick.worth(self) -> Int { @chosen.sum(offer => offer.value) }
spec fn picked_worth(picks: [Pick]) -> Int { picks.sum(pick => pick.worth()) }

spec fn Pick.fits(self, row: Int, profile: Profile, kerf: Int) -> Bool {
  row >= 0
    and row + @thickness < profile.rows.size
    and @chosen.sum(offer => offer.width + kerf) - kerf <= room_width(profile, row, @thickness)
}

spec fn room_width(profile: Profile, row: Int, thickness: Dimension) -> Int {
  if row < 0 or row + thickness >= profile.rows.size { return 0 }
  (lower, upper) = (profile.rows[row], profile.rows[row + thickness])
  min(lower.right, upper.right) - max(lower.left, upper.left)
}

spec fn value_at(stacks: [Stack], row: Int) -> Int {
  if 0 <= row < stacks.size { stacks[row].value } else { 0 }
}

spec fn never_fall(stacks: [Stack]) -> Bool {
  every row in 0..stacks.size {
    stacks[row].value >= 0 and every lower in 0..row { stacks[lower].value <= stacks[row].value }
  }
}

// The value of the edger's slab that ends at the row `top`, together with the stack below it.
spec fn topped_value(top: Int, edger: Edger, stacks: [Stack], profile: Profile) -> Int {
  row = top - edger.thickness
  edger.most(room_width(profile, row, edger.thickness)) + value_at(stacks, row - edger.kerf)
}

spec fn is_unbeaten(value: Int, top: Int, edger: Edger, stacks: [Stack], profile: Profile) -> Bool {
  if top >= edger.thickness {
    edger.covers(room_width(profile, top - edger.thickness, edger.thickness))
      and topped_value(top, edger, stacks, profile) <= value
  } else {
    true
  }
}

spec fn tops_with(value: Int, top: Int, edger: Edger, stacks: [Stack], profile: Profile) -> Bool {
  top >= edger.thickness and value == topped_value(top, edger, stacks, profile)
}

// Whether the stack's value is that of the slabs that will be read back from it.
spec fn is_built(
  stack: Stack,
  stacks: [Stack],
  top_edgers: [Int],
  profile: Profile,
  edgers: [Edger],
) -> Bool {
  top = stack.top else return stack.value == 0
  0 <= top < top_edgers.size
    and 0 <= top_edgers[top] < edgers.size
    and tops_with(stack.value, top, edgers[top_edgers[top]], stacks, profile)
}

// `could_be_sawn`, in terms of the edgers and not of the offers that they were made from.
spec fn suits_edgers(slabs: [Slab], profile: Profile, edgers: [Edger], kerf: Int) -> Bool {
  are_spaced(slabs, kerf) and every slab in slabs {
    is_in_wood(slab, profile)
      and (slab.boards.size == 0 or any edger in edgers { suits_edger(slab, edger) })
  }
}

spec fn suits_edger(slab: Slab, edger: Edger) -> Bool {
  edger.thickness == slab.thickness and every board in slab.boards {
    edger.offers.has(Offer { thickness: slab.thickness, width: board.width, value: board.value })
  }
}

proof fn edgers_are_enough(slabber: Slabber, slabs: [Slab], profile: Profile) {
  require could_be_sawn(slabs, profile, slabber.offers, slabber.kerf)
  claim suits_edgers(slabs, profile, slabber.edgers, slabber.kerf)
}

// No slabs that end at or below the row `top` are worth more than its stack.
proof fn nothing_beats(
  stacks: [Stack],
  slabs: [Slab],
  top: Int,
  profile: Profile,
  edgers: [Edger],
  kerf: Kerf,
) {
  require top < stacks.size, stacks.size == profile.rows.size, never_fall(stacks)
  require every edger in edgers { edger.kerf == kerf }
  require every row in 0..stacks.size {
    every edger in edgers { is_unbeaten(stacks[row].value, row, edger, stacks, profile) }
  }

  require suits_edgers(slabs, profile, edgers, kerf)
  require every slab in slabs { slab.bottom + slab.thickness - profile.bottom <= top }
  claim worth(slabs) <= value_at(stacks, top)
  decreases slabs.size

  slab = slabs.first() else return
  row = slab.bottom - profile.bottom
  (lower, upper) = (profile.rows[row], profile.rows[row + slab.thickness])
  nothing_beats(stacks, slabs[1..], row - kerf, profile, edgers, kerf)
  if edgers.first_where(edger => suits_edger(slab, edger)) is some(edger) {
    edging.nothing_beats(
      edger,
      slab.boards,
      max(lower.left, upper.left),
      min(lower.right, upper.right),
    )
  }
}

proof fn same_worth(slabs: [Slab], picks: [Pick]) {
  require slabs.size == picks.size,
    every i in 0..slabs.size { edging.worth(slabs[i].boards) == picks[i].worth() }
  claim worth(slabs) == picked_worth(picks)
}
