// Why no other slabs are worth more. No slab of any stretch is worth more than the table of yields
// says, so none beat the best stack in it.
part of slabbing

spec fn are_among(offers: [Offer], thicknesses: [Dimension]) -> Bool {
  every offer in offers { thicknesses.has(offer.thickness) }
}

// Whether there's an edger for each thickness, and those are all that's offered.
spec fn are_made_from(
  edgers: [Edger],
  offers: [Offer],
  thicknesses: [Dimension],
  kerf: Int,
) -> Bool {
  edgers.size == thicknesses.size and are_among(offers, thicknesses) and every i, edger in edgers {
    edger.thickness == thicknesses[i] and edger.kerf == kerf and edger.is_made_from(offers)
  }
}

spec fn Slabber.edger_for(self, source: Int, column: Int) -> Edger {
  require 0 <= source < @stretches.size, 0 <= column < @thicknesses.size

  @edgers[@stretches[source].run.length][column]
}

// The room that a stretch has for a slab whose bottom is at this height.
spec fn Slabber.room_in(self, source: Int, column: Int, height: Int, direction: Direction) -> Int {
  require 0 <= source < @stretches.size, 0 <= column < @thicknesses.size

  profile = Profile(@stretches[source].wood, direction)
  room_width(profile, height - profile.bottom, @thicknesses[column])
}

// Whether each yield is the most that any of the first `count` stretches gives, and names one that
// gives it.
spec fn Slabber.has_tried(self, yields: Yields, count: Int, direction: Direction) -> Bool {
  count <= @stretches.size
    and yields.columns.size == @thicknesses.size
    and (every source in 0..count { yields.spans(Profile(@stretches[source].wood, direction)) })
    and (every i, column in yields.columns { column.thickness == @thicknesses[i] })
    and every i in 0..yields.columns.size {
      every row in 0..yields.size {
        @is_best_yield(yields.columns[i].rows[row], count, i, yields.bottom + row, direction)
      }
    }
}

spec fn Slabber.is_best_yield(
  self,
  cell: Yield,
  count: Int,
  column: Int,
  height: Int,
  direction: Direction,
) -> Bool {
  require count <= @stretches.size, 0 <= column < @thicknesses.size

  (every source in 0..count {
    (edger, room) = (@edger_for(source, column), @room_in(source, column, height, direction))
    edger.covers(room) and edger.most(room) <= cell.value
  })
    and (cell.value == 0
      or (0 <= cell.source < count
        and cell.value == @edger_for(cell.source, column)
          .most(@room_in(cell.source, column, height, direction))))
}

proof fn yields_are_enough(slabber: Slabber, slabs: [Slab], yields: Yields, direction: Direction) {
  require slabber.has_tried(yields, slabber.stretches.size, direction)
  require could_be_sawn(slabs, slabber.stretches, direction, slabber.price_list, slabber.kerf)
  claim suits_yields(slabs, yields, slabber.kerf)

  prove every slab in slabs { is_in_table(slab, yields) } by {
    if slabber.stretches.find_where(
      stretch => could_come_from(slab, stretch, direction, slabber.price_list)
    ) is some(source) {
      slab_is_in_table(slabber, slab, source, yields, direction)
    }
  }
}

proof fn slab_is_in_table(
  slabber: Slabber,
  slab: Slab,
  source: Int,
  yields: Yields,
  direction: Direction,
) {
  require slabber.has_tried(yields, slabber.stretches.size, direction)
  require 0 <= source < slabber.stretches.size, edging.are_spaced(slab.boards, slabber.kerf)
  require could_come_from(slab, slabber.stretches[source], direction, slabber.price_list)
  claim is_in_table(slab, yields)

  profile = Profile(slabber.stretches[source].wood, direction)
  row = slab.bottom - profile.bottom
  (lower, upper) = (profile.rows[row], profile.rows[row + slab.thickness])
  if slabber.thicknesses.find(slab.thickness) is some(column) {
    prove slabber.is_best_yield(
      yields.columns[column].rows[slab.bottom - yields.bottom],
      slabber.stretches.size,
      column,
      slab.bottom,
      direction,
    )
    edging.nothing_beats(
      slabber.edger_for(source, column),
      slab.boards,
      max(lower.left, upper.left),
      min(lower.right, upper.right),
    )
  }
}
