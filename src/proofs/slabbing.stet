// Why no other slabs are worth more. No slab of any stretch is worth more than the table of yields
// says, so none beat the best stack in it. Centering loses none of that.
part of slabbing

spec fn Pick.fits(self, row: Int, profile: Profile, kerf: Int) -> Bool {
  row >= 0
    and row + @thickness < profile.rows.size
    and @chosen.sum(offer => offer.width + kerf) - kerf <= room_width(profile, row, @thickness)
}

spec fn Pick.worth(self) -> Int { @chosen.sum(offer => offer.value) }

spec fn are_among(offers: [Offer], thicknesses: [Dimension]) -> Bool {
  every offer in offers { thicknesses.has(offer.thickness) }
}

// Whether there's an edger for each thickness, and those are all that's offered.
spec fn are_made_from(
  edgers: [Edger],
  offers: [Offer],
  thicknesses: [Dimension],
  kerf: Int,
) -> Bool {
  edgers.size == thicknesses.size and are_among(offers, thicknesses) and every i, edger in edgers {
    edger.thickness == thicknesses[i] and edger.kerf == kerf and edger.is_made_from(offers)
  }
}

spec fn Slabber.edger_for(self, source: Int, column: Int) -> Edger {
  require 0 <= source < @stretches.size, 0 <= column < @thicknesses.size

  @edgers[@stretches[source].run.length][column]
}

// The room that a stretch has for a slab whose bottom is at this height.
spec fn Slabber.room_in(self, source: Int, column: Int, height: Int, direction: Direction) -> Int {
  require 0 <= source < @stretches.size, 0 <= column < @thicknesses.size

  profile = Profile(@stretches[source].wood, direction)
  room_width(profile, height - profile.bottom, @thicknesses[column])
}

// Whether each yield is the most that any of the first `count` stretches gives, and names one that
// gives it.
spec fn Slabber.has_tried(self, yields: Yields, count: Int, direction: Direction) -> Bool {
  count <= @stretches.size
    and yields.columns.size == @thicknesses.size
    and (every source in 0..count { yields.spans(Profile(@stretches[source].wood, direction)) })
    and (every i, column in yields.columns { column.thickness == @thicknesses[i] })
    and every i in 0..yields.columns.size {
      every row in 0..yields.size {
        @is_best_yield(yields.columns[i].rows[row], count, i, yields.bottom + row, direction)
      }
    }
}

spec fn Slabber.is_best_yield(
  self,
  cell: Yield,
  count: Int,
  column: Int,
  height: Int,
  direction: Direction,
) -> Bool {
  require count <= @stretches.size, 0 <= column < @thicknesses.size

  (every source in 0..count {
    (edger, room) = (@edger_for(source, column), @room_in(source, column, height, direction))
    edger.covers(room) and edger.most(room) <= cell.value
  })
    and (cell.value == 0
      or (0 <= cell.source < count
        and cell.value == @edger_for(cell.source, column)
          .most(@room_in(cell.source, column, height, direction))))
}

spec fn Slabber.are_profiles(self, used: Map<Int, Profile>, direction: Direction) -> Bool {
  every source, profile in used {
    0 <= source < @stretches.size and profile == Profile(@stretches[source].wood, direction)
  }
}

proof fn yields_are_enough(slabber: Slabber, slabs: [Slab], yields: Yields, direction: Direction) {
  require slabber.has_tried(yields, slabber.stretches.size, direction)
  require could_be_sawn(slabs, slabber.stretches, direction, slabber.price_list, slabber.kerf)
  claim suits_yields(slabs, yields, slabber.kerf)

  prove every slab in slabs { is_in_table(slab, yields) } by {
    if slabber.stretches.find_where(
      stretch => could_come_from(slab, stretch, direction, slabber.price_list)
    ) is some(source) {
      slab_is_in_table(slabber, slab, source, yields, direction)
    }
  }
}

proof fn slab_is_in_table(
  slabber: Slabber,
  slab: Slab,
  source: Int,
  yields: Yields,
  direction: Direction,
) {
  require slabber.has_tried(yields, slabber.stretches.size, direction)
  require 0 <= source < slabber.stretches.size, edging.are_spaced(slab.boards, slabber.kerf)
  require could_come_from(slab, slabber.stretches[source], direction, slabber.price_list)
  claim is_in_table(slab, yields)

  profile = Profile(slabber.stretches[source].wood, direction)
  row = slab.bottom - profile.bottom
  (lower, upper) = (profile.rows[row], profile.rows[row + slab.thickness])
  if slabber.thicknesses.find(slab.thickness) is some(column) {
    prove slabber.is_best_yield(
      yields.columns[column].rows[slab.bottom - yields.bottom],
      slabber.stretches.size,
      column,
      slab.bottom,
      direction,
    )
    edging.nothing_beats(
      slabber.edger_for(source, column),
      slab.boards,
      max(lower.left, upper.left),
      min(lower.right, upper.right),
    )
  }
}

// Whether the pick is at the slot, and has the best boards for its room in this profile.
spec fn Slabber.is_pick_for(
  self,
  pick: Pick,
  slot: Slot,
  yields: Yields,
  profile: Profile,
) -> Bool {
  0 <= slot.column < min(@thicknesses.size, yields.columns.size)
    and 0 <= slot.row < yields.size
    and pick.source == yields.columns[slot.column].rows[slot.row].source
    and 0 <= pick.source < @stretches.size
    and pick.thickness == @thicknesses[slot.column]
    and profile.bottom + pick.row == yields.bottom + slot.row
    and pick.worth()
      == @edger_for(pick.source, slot.column).most(room_width(profile, pick.row, pick.thickness))
    and every offer in pick.chosen {
      edging.is_best_offer(offer, @edger_for(pick.source, slot.column).offers)
    }
}

spec fn Slabber.is_slab_for(self, slab: Slab, pick: Pick, profile: Profile) -> Bool {
  0 <= pick.source < @stretches.size
    and slab.run == @stretches[pick.source].run
    and slab.bottom == profile.bottom + pick.row
    and slab.thickness == pick.thickness
    and edging.are_spaced(slab.boards, @kerf)
    and edging.worth(slab.boards) == pick.worth()
    and slab.boards.size == pick.chosen.size
    and every i, board in slab.boards {
      board.width == pick.chosen[i].width and board.value == pick.chosen[i].value
    }
}

// A slab that moves to where its boards still fit yields at least as much.
proof fn moving_loses_nothing(
  slabber: Slabber,
  pick: Pick,
  slot: Slot,
  moved: Slot,
  yields: Yields,
  direction: Direction,
) {
  require slabber.has_tried(yields, slabber.stretches.size, direction), slot.worth(yields) > 0
  require 0 <= pick.source < slabber.stretches.size, moved.column == slot.column
  require slabber.is_pick_for(
    pick,
    slot,
    yields,
    Profile(slabber.stretches[pick.source].wood, direction),
  )
  require pick.fits(
    pick.row + moved.row - slot.row,
    Profile(slabber.stretches[pick.source].wood, direction),
    slabber.kerf,
  )
  claim slot.worth(yields) <= moved.worth(yields)

  edging.nothing_chosen_beats(
    slabber.edger_for(pick.source, slot.column),
    pick.chosen,
    slabber.room_in(pick.source, slot.column, yields.bottom + moved.row, direction),
  )
}

proof fn slab_has_best_prices(
  slabber: Slabber,
  slab: Slab,
  pick: Pick,
  slot: Slot,
  yields: Yields,
  profile: Profile,
) {
  require slabber.is_pick_for(pick, slot, yields, profile), slabber.is_slab_for(slab, pick, profile)
  claim has_best_prices(slab, slabber.price_list)

  offers = prices.offers(slabber.price_list, slab.run.length)
  prove every offer in pick.chosen {
    offer.thickness == slab.thickness and edging.is_best_offer(offer, offers)
  }

  prove every offer in pick.chosen {
    prices.is_best_price(slabber.price_list, offer, slab.run.length)
  }
}

proof fn same_slabs(
  slabber: Slabber,
  slabs: [Slab],
  picks: [Pick],
  slots: [Slot],
  yields: Yields,
  used: Map<Int, Profile>,
  direction: Direction,
) {
  require slabber.has_tried(yields, slabber.stretches.size, direction),
    slabber.are_profiles(used, direction)
  require are_stacked(slots, yields, slabber.kerf), slabs.size == picks.size == slots.size
  require every i, pick in picks {
    used.has(pick.source)
      and slabber.is_pick_for(pick, slots[i], yields, used[pick.source])
      and slabber.is_slab_for(slabs[i], pick, used[pick.source])
  }

  claim are_spaced(slabs, slabber.kerf) and have_best_prices(slabs, slabber.price_list)
  claim worth(slabs) == slots_worth(slots, yields)

  prove every i in 0..slabs.size { edging.worth(slabs[i].boards) == slots[i].worth(yields) }

  prove every i in 0..slabs.size { has_best_prices(slabs[i], slabber.price_list) } by {
    slab_has_best_prices(slabber, slabs[i], picks[i], slots[i], yields, used[picks[i].source])
  }
}
