// Turns the best stack into slabs and boards, with the spare wood shared evenly.
part of slabbing

// A slab and the boards that it'll yield. `source` is the index of its stretch, and `row` is where
// its bottom is in that stretch's profile.
data Pick { source: Int, row: Int, thickness: Dimension, chosen: List<Offer> }

// Moves the slabs together until they have as much room to rise as to fall, each along its own run.
// A slab that has moved may get the same value from an earlier stretch or from wider boards, and
// then has other room, so they're centered again. No such change is ever undone, so this ends.
fn Slabber.center(
  self,
  take slots: List<Slot>,
  yields: Yields,
  direction: Direction,
) -> List<Slab> {
  proved require @has_tried(yields, @stretches.size, direction)
    and are_stacked(slots, yields, @kerf)
  claim are_spaced(result, @kerf) and have_best_prices(result, @price_list)
  claim every slab in result {
    any stretch in @stretches { slab.run == stretch.run }
  }

  claim worth(result) >= slots_worth(old slots, yields)

  // There may be thousands of stretches, so only those that are used have their profiles kept.
  var used = Map<Int, Profile>()
  loop {
    invariant @are_profiles(used, direction) and are_stacked(slots, yields, @kerf)

    @add_profiles(edit used, slots, yields, direction)
    picks = slots.map(slot => @pick(slot, yields, used))
    lift = (leeway(picks, 1, used, @kerf) - leeway(picks, -1, used, @kerf)).floor_div(2)
    if lift == 0 {
      slabs = picks.map(pick => @lay_out(pick, used[pick.source]))
      proof same_slabs(self, slabs, picks, slots, yields, used, direction)
      return slabs
    }

    moved = slots.map(slot => Slot { ..slot, row: slot.row + lift })
    prove every i in 0..slots.size { slots[i].worth(yields) <= moved[i].worth(yields) } by {
      moving_loses_nothing(self, picks[i], slots[i], moved[i], yields, direction)
    }

    slots = moved
  }
}

fn Slabber.add_profiles(
  self,
  edit used: Map<Int, Profile>,
  slots: [Slot],
  yields: Yields,
  direction: Direction,
) {
  proved require @are_profiles(used, direction)
  claim @are_profiles(used, direction)

  for slot in slots {
    source = slot.yield_in(yields).source
    if not used.has(source) { used[source] = Profile(@stretches[source].wood, direction) }
  }
}

fn Slabber.pick(self, slot: Slot, yields: Yields, used: Map<Int, Profile>) -> Pick {
  claim used.has(result.source)
  claim @is_pick_for(result, slot, yields, used[result.source])

  source = slot.yield_in(yields).source
  edger = @edgers[@stretches[source].run.length][slot.column]
  profile = used[source]
  row = yields.bottom + slot.row - profile.bottom
  chosen = edger.choose(profile.room(row, edger.thickness).width())
  Pick { source, row, thickness: edger.thickness, chosen }
}

fn Slabber.lay_out(self, pick: Pick, profile: Profile) -> Slab {
  claim @is_slab_for(result, pick, profile)

  Slab {
    bottom: profile.bottom + pick.row,
    thickness: pick.thickness,
    run: @stretches[pick.source].run,
    boards: edging.lay_out(pick.chosen, profile.room(pick.row, pick.thickness), @kerf),
  }
}

// How many steps the slabs can move together, with all their boards still fitting.
fn leeway(picks: [Pick], step: Int, used: Map<Int, Profile>, kerf: Kerf) -> Int {
  proved require step == 1 or step == -1
  claim result >= 0
  claim every pick in picks {
    every row in min(pick.row + step, pick.row + result * step)
        ..max(pick.row + step, pick.row + result * step) + 1 {
      result == 0 or pick.fits(row, used[pick.source], kerf)
    }
  }

  var steps = 0
  while not picks.is_empty()
      and picks.all(pick => pick.fits_at(pick.row + (steps + 1) * step, used[pick.source], kerf)) {
    steps += 1
  }

  steps
}

fn Pick.fits_at(self, row: Int, profile: Profile, kerf: Kerf) -> Bool {
  claim result == @fits(row, profile, kerf)

  row >= 0
    and row + @thickness < profile.rows.size
    and edging.width_needed(@chosen, kerf) <= profile.room(row, @thickness).width()
}
