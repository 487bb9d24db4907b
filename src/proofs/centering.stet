// Why centering loses no value. A slab only moves to where its boards still fit, and the boards
// that it ends up with are worth what the table of yields says.
part of slabbing

spec fn Pick.fits(self, row: Int, profile: Profile, kerf: Int) -> Bool {
  row >= 0
    and row + @thickness < profile.rows.size
    and @chosen.sum(offer => offer.width + kerf) - kerf <= room_width(profile, row, @thickness)
}

spec fn Pick.worth(self) -> Int { @chosen.sum(offer => offer.value) }

spec fn Slabber.are_profiles(self, used: Map<Int, Profile>, direction: Direction) -> Bool {
  every source, profile in used {
    0 <= source < @stretches.size and profile == Profile(@stretches[source].wood, direction)
  }
}

// Whether the pick is at the slot, and has the best boards for its room in this profile.
spec fn Slabber.is_pick_for(
  self,
  pick: Pick,
  slot: Slot,
  yields: Yields,
  profile: Profile,
) -> Bool {
  0 <= slot.column < min(@thicknesses.size, yields.columns.size)
    and 0 <= slot.row < yields.size
    and pick.source == yields.columns[slot.column].rows[slot.row].source
    and 0 <= pick.source < @stretches.size
    and pick.thickness == @thicknesses[slot.column]
    and profile.bottom + pick.row == yields.bottom + slot.row
    and pick.worth()
      == @edger_for(pick.source, slot.column).most(room_width(profile, pick.row, pick.thickness))
    and every offer in pick.chosen {
      edging.is_best_offer(offer, @edger_for(pick.source, slot.column).offers)
    }
}

spec fn Slabber.is_slab_for(self, slab: Slab, pick: Pick, profile: Profile) -> Bool {
  0 <= pick.source < @stretches.size
    and slab.run == @stretches[pick.source].run
    and slab.bottom == profile.bottom + pick.row
    and slab.thickness == pick.thickness
    and edging.are_spaced(slab.boards, @kerf)
    and edging.worth(slab.boards) == pick.worth()
    and slab.boards.size == pick.chosen.size
    and every i, board in slab.boards {
      board.width == pick.chosen[i].width and board.value == pick.chosen[i].value
    }
}

// A slab that moves to where its boards still fit yields at least as much.
proof fn moving_loses_nothing(
  slabber: Slabber,
  pick: Pick,
  slot: Slot,
  moved: Slot,
  yields: Yields,
  direction: Direction,
) {
  require slabber.has_tried(yields, slabber.stretches.size, direction), slot.worth(yields) > 0
  require 0 <= pick.source < slabber.stretches.size, moved.column == slot.column
  require slabber.is_pick_for(
    pick,
    slot,
    yields,
    Profile(slabber.stretches[pick.source].wood, direction),
  )
  require pick.fits(
    pick.row + moved.row - slot.row,
    Profile(slabber.stretches[pick.source].wood, direction),
    slabber.kerf,
  )
  claim slot.worth(yields) <= moved.worth(yields)

  edging.nothing_chosen_beats(
    slabber.edger_for(pick.source, slot.column),
    pick.chosen,
    slabber.room_in(pick.source, slot.column, yields.bottom + moved.row, direction),
  )
}

proof fn slab_has_best_prices(
  slabber: Slabber,
  slab: Slab,
  pick: Pick,
  slot: Slot,
  yields: Yields,
  profile: Profile,
) {
  require slabber.is_pick_for(pick, slot, yields, profile), slabber.is_slab_for(slab, pick, profile)
  claim has_best_prices(slab, slabber.price_list)

  offers = prices.offers(slabber.price_list, slab.run.length)
  prove every offer in pick.chosen {
    offer.thickness == slab.thickness and edging.is_best_offer(offer, offers)
  }

  prove every offer in pick.chosen {
    prices.is_best_price(slabber.price_list, offer, slab.run.length)
  }
}

proof fn same_slabs(
  slabber: Slabber,
  slabs: [Slab],
  picks: [Pick],
  slots: [Slot],
  yields: Yields,
  used: Map<Int, Profile>,
  direction: Direction,
) {
  require slabber.has_tried(yields, slabber.stretches.size, direction),
    slabber.are_profiles(used, direction)
  require are_stacked(slots, yields, slabber.kerf), slabs.size == picks.size == slots.size
  require every i, pick in picks {
    used.has(pick.source)
      and slabber.is_pick_for(pick, slots[i], yields, used[pick.source])
      and slabber.is_slab_for(slabs[i], pick, used[pick.source])
  }

  claim are_spaced(slabs, slabber.kerf) and have_best_prices(slabs, slabber.price_list)
  claim worth(slabs) == slots_worth(slots, yields)

  prove every i in 0..slabs.size { edging.worth(slabs[i].boards) == slots[i].worth(yields) }

  prove every i in 0..slabs.size { has_best_prices(slabs[i], slabber.price_list) } by {
    slab_has_best_prices(slabber, slabs[i], picks[i], slots[i], yields, used[picks[i].source])
  }
}
