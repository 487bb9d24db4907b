// Why no other slabs are worth more. No slab of any stretch is worth more than the table of yields
// says. Each stack is worth at least as much as any yield that ends at its row, together with the
// stack below that, and some such yield does give it its value. Centering loses none of that.
part of slabbing

spec fn Pick.fits(self, row: Int, profile: Profile, kerf: Int) -> Bool {
  row >= 0
    and row + @thickness < profile.rows.size
    and @chosen.sum(offer => offer.width + kerf) - kerf <= room_width(profile, row, @thickness)
}

spec fn Pick.worth(self) -> Int { @chosen.sum(offer => offer.value) }

spec fn value_in(column: Column, row: Int) -> Int {
  if 0 <= row < column.rows.size { column.rows[row].value } else { 0 }
}

spec fn Place.worth(self, yields: Yields) -> Int {
  if 0 <= @column < yields.columns.size { value_in(yields.columns[@column], @row) } else { 0 }
}

spec fn placed_worth(places: [Place], yields: Yields) -> Int {
  places.sum(place => place.worth(yields))
}

// Whether each place yields something, and is at least a blade below the ones before it.
spec fn are_stacked(places: [Place], yields: Yields, kerf: Int) -> Bool {
  every i in 0..places.size {
    places[i].worth(yields) > 0 and every j in 0..i {
      places[i].row + yields.columns[places[i].column].thickness + kerf <= places[j].row
    }
  }
}

spec fn value_at(stacks: [Stack], row: Int) -> Int {
  if 0 <= row < stacks.size { stacks[row].value } else { 0 }
}

spec fn never_fall(stacks: [Stack]) -> Bool {
  every row in 0..stacks.size {
    stacks[row].value >= 0 and every lower in 0..row { stacks[lower].value <= stacks[row].value }
  }
}

// The value of the column's slab that ends at the row `top`, together with the stack below it.
spec fn topped_value(top: Int, column: Column, stacks: [Stack], kerf: Int) -> Int {
  row = top - column.thickness
  value_in(column, row) + value_at(stacks, row - kerf)
}

spec fn is_unbeaten(value: Int, top: Int, column: Column, stacks: [Stack], kerf: Int) -> Bool {
  top < column.thickness or topped_value(top, column, stacks, kerf) <= value
}

spec fn tops_with(value: Int, top: Int, column: Column, stacks: [Stack], kerf: Int) -> Bool {
  value_in(column, top - column.thickness) > 0 and value == topped_value(top, column, stacks, kerf)
}

// Whether the stack's value is that of the slabs that will be read back from it.
spec fn is_built(
  stack: Stack,
  stacks: [Stack],
  top_columns: [Int],
  yields: Yields,
  kerf: Int,
) -> Bool {
  top = stack.top else return stack.value == 0
  0 <= top < top_columns.size
    and 0 <= top_columns[top] < yields.columns.size
    and tops_with(stack.value, top, yields.columns[top_columns[top]], stacks, kerf)
}

// Whether the slabs are a blade apart, and none is worth more than the table says that it could be.
spec fn suits_yields(slabs: [Slab], yields: Yields, kerf: Int) -> Bool {
  are_spaced(slabs, kerf) and every slab in slabs { is_in_table(slab, yields) }
}

spec fn is_in_table(slab: Slab, yields: Yields) -> Bool {
  yields.bottom <= slab.bottom
    and slab.bottom + slab.thickness < yields.bottom + yields.size
    and (slab.boards.size == 0
      or any column in yields.columns { suits_column(slab, column, yields) })
}

spec fn suits_column(slab: Slab, column: Column, yields: Yields) -> Bool {
  column.thickness == slab.thickness
    and edging.worth(slab.boards) <= value_in(column, slab.bottom - yields.bottom)
}

// No slabs that end at or below the row `top` are worth more than its stack.
proof fn nothing_beats(stacks: [Stack], slabs: [Slab], top: Int, yields: Yields, kerf: Kerf) {
  require top < stacks.size, stacks.size == yields.size, never_fall(stacks)
  require every row in 0..stacks.size {
    every column in yields.columns { is_unbeaten(stacks[row].value, row, column, stacks, kerf) }
  }

  require suits_yields(slabs, yields, kerf)
  require every slab in slabs { slab.bottom + slab.thickness - yields.bottom <= top }
  claim worth(slabs) <= value_at(stacks, top)
  decreases slabs.size

  slab = slabs.first() else return
  row = slab.bottom - yields.bottom
  nothing_beats(stacks, slabs[1..], row - kerf, yields, kerf)
  if yields.columns.first_where(column => suits_column(slab, column, yields)) is some(column) {
    prove is_unbeaten(
      stacks[row + slab.thickness].value,
      row + slab.thickness,
      column,
      stacks,
      kerf,
    )
  }
}

spec fn are_among(offers: [Offer], thicknesses: [Dimension]) -> Bool {
  every offer in offers { thicknesses.has(offer.thickness) }
}

// Whether there's an edger for each thickness, and those are all that's offered.
spec fn are_made_from(
  edgers: [Edger],
  offers: [Offer],
  thicknesses: [Dimension],
  kerf: Int,
) -> Bool {
  edgers.size == thicknesses.size and are_among(offers, thicknesses) and every i, edger in edgers {
    edger.thickness == thicknesses[i] and edger.kerf == kerf and edger.is_made_from(offers)
  }
}

spec fn Slabber.edger_for(self, source: Int, column: Int) -> Edger {
  require 0 <= source < @stretches.size, 0 <= column < @thicknesses.size

  @edgers[@stretches[source].run.length][column]
}

// The room that a stretch has for a slab whose bottom is at this height.
spec fn Slabber.room_in(self, source: Int, column: Int, height: Int, direction: Direction) -> Int {
  require 0 <= source < @stretches.size, 0 <= column < @thicknesses.size

  profile = Profile(@stretches[source].wood, direction)
  room_width(profile, height - profile.bottom, @thicknesses[column])
}

// Whether each yield is the most that any of the first `count` stretches gives, and names one that
// gives it.
spec fn Slabber.has_tried(self, yields: Yields, count: Int, direction: Direction) -> Bool {
  count <= @stretches.size
    and yields.columns.size == @thicknesses.size
    and (every source in 0..count { yields.spans(Profile(@stretches[source].wood, direction)) })
    and (every i, column in yields.columns { column.thickness == @thicknesses[i] })
    and every i in 0..yields.columns.size {
      every row in 0..yields.size {
        @is_best_yield(yields.columns[i].rows[row], count, i, yields.bottom + row, direction)
      }
    }
}

spec fn Slabber.is_best_yield(
  self,
  cell: Yield,
  count: Int,
  column: Int,
  height: Int,
  direction: Direction,
) -> Bool {
  require count <= @stretches.size, 0 <= column < @thicknesses.size

  (every source in 0..count {
    (edger, room) = (@edger_for(source, column), @room_in(source, column, height, direction))
    edger.covers(room) and edger.most(room) <= cell.value
  })
    and (cell.value == 0
      or (0 <= cell.source < count
        and cell.value == @edger_for(cell.source, column)
          .most(@room_in(cell.source, column, height, direction))))
}

spec fn Slabber.are_profiles(self, used: Map<Int, Profile>, direction: Direction) -> Bool {
  every source, profile in used {
    0 <= source < @stretches.size and profile == Profile(@stretches[source].wood, direction)
  }
}

proof fn yields_are_enough(slabber: Slabber, slabs: [Slab], yields: Yields, direction: Direction) {
  require slabber.has_tried(yields, slabber.stretches.size, direction)
  require could_be_sawn(slabs, slabber.stretches, direction, slabber.price_list, slabber.kerf)
  claim suits_yields(slabs, yields, slabber.kerf)

  prove every slab in slabs { is_in_table(slab, yields) } by {
    if slabber.stretches.find_where(
      stretch => could_come_from(slab, stretch, direction, slabber.price_list)
    ) is some(source) {
      slab_is_in_table(slabber, slab, source, yields, direction)
    }
  }
}

proof fn slab_is_in_table(
  slabber: Slabber,
  slab: Slab,
  source: Int,
  yields: Yields,
  direction: Direction,
) {
  require slabber.has_tried(yields, slabber.stretches.size, direction)
  require 0 <= source < slabber.stretches.size, edging.are_spaced(slab.boards, slabber.kerf)
  require could_come_from(slab, slabber.stretches[source], direction, slabber.price_list)
  claim is_in_table(slab, yields)

  profile = Profile(slabber.stretches[source].wood, direction)
  row = slab.bottom - profile.bottom
  (lower, upper) = (profile.rows[row], profile.rows[row + slab.thickness])
  if slabber.thicknesses.find(slab.thickness) is some(column) {
    prove slabber.is_best_yield(
      yields.columns[column].rows[slab.bottom - yields.bottom],
      slabber.stretches.size,
      column,
      slab.bottom,
      direction,
    )
    edging.nothing_beats(
      slabber.edger_for(source, column),
      slab.boards,
      max(lower.left, upper.left),
      min(lower.right, upper.right),
    )
  }
}

// Whether the pick is at the place, and has the best boards for its room in this profile.
spec fn Slabber.is_pick_for(
  self,
  pick: Pick,
  place: Place,
  yields: Yields,
  profile: Profile,
) -> Bool {
  0 <= place.column < min(@thicknesses.size, yields.columns.size)
    and 0 <= place.row < yields.size
    and pick.source == yields.columns[place.column].rows[place.row].source
    and 0 <= pick.source < @stretches.size
    and pick.thickness == @thicknesses[place.column]
    and profile.bottom + pick.row == yields.bottom + place.row
    and pick.worth()
      == @edger_for(pick.source, place.column).most(room_width(profile, pick.row, pick.thickness))
    and every offer in pick.chosen {
      edging.is_best_offer(offer, @edger_for(pick.source, place.column).offers)
    }
}

spec fn Slabber.is_slab_for(self, slab: Slab, pick: Pick, profile: Profile) -> Bool {
  0 <= pick.source < @stretches.size
    and slab.run == @stretches[pick.source].run
    and slab.bottom == profile.bottom + pick.row
    and slab.thickness == pick.thickness
    and edging.are_spaced(slab.boards, @kerf)
    and edging.worth(slab.boards) == pick.worth()
    and slab.boards.size == pick.chosen.size
    and every i, board in slab.boards {
      board.width == pick.chosen[i].width and board.value == pick.chosen[i].value
    }
}

// A slab that moves to where its boards still fit yields at least as much.
proof fn moving_loses_nothing(
  slabber: Slabber,
  pick: Pick,
  place: Place,
  moved: Place,
  yields: Yields,
  direction: Direction,
) {
  require slabber.has_tried(yields, slabber.stretches.size, direction), place.worth(yields) > 0
  require 0 <= pick.source < slabber.stretches.size, moved.column == place.column
  require slabber.is_pick_for(
    pick,
    place,
    yields,
    Profile(slabber.stretches[pick.source].wood, direction),
  )
  require pick.fits(
    pick.row + moved.row - place.row,
    Profile(slabber.stretches[pick.source].wood, direction),
    slabber.kerf,
  )
  claim place.worth(yields) <= moved.worth(yields)

  edging.nothing_chosen_beats(
    slabber.edger_for(pick.source, place.column),
    pick.chosen,
    slabber.room_in(pick.source, place.column, yields.bottom + moved.row, direction),
  )
}

proof fn slab_has_best_prices(
  slabber: Slabber,
  slab: Slab,
  pick: Pick,
  place: Place,
  yields: Yields,
  profile: Profile,
) {
  require slabber.is_pick_for(pick, place, yields, profile),
    slabber.is_slab_for(slab, pick, profile)
  claim has_best_prices(slab, slabber.price_list)

  offers = prices.offers(slabber.price_list, slab.run.length)
  prove every offer in pick.chosen {
    offer.thickness == slab.thickness and edging.is_best_offer(offer, offers)
  }

  prove every offer in pick.chosen {
    prices.is_best_price(slabber.price_list, offer, slab.run.length)
  }
}

proof fn same_slabs(
  slabber: Slabber,
  slabs: [Slab],
  picks: [Pick],
  places: [Place],
  yields: Yields,
  used: Map<Int, Profile>,
  direction: Direction,
) {
  require slabber.has_tried(yields, slabber.stretches.size, direction),
    slabber.are_profiles(used, direction)
  require are_stacked(places, yields, slabber.kerf), slabs.size == picks.size == places.size
  require every i, pick in picks {
    used.has(pick.source)
      and slabber.is_pick_for(pick, places[i], yields, used[pick.source])
      and slabber.is_slab_for(slabs[i], pick, used[pick.source])
  }

  claim are_spaced(slabs, slabber.kerf) and have_best_prices(slabs, slabber.price_list)
  claim worth(slabs) == placed_worth(places, yields)

  prove every i in 0..slabs.size { edging.worth(slabs[i].boards) == places[i].worth(yields) }

  prove every i in 0..slabs.size { has_best_prices(slabs[i], slabber.price_list) } by {
    slab_has_best_prices(slabber, slabs[i], picks[i], places[i], yields, used[picks[i].source])
  }
}
