// Chooses the parallel cuts that divide the wood into slabs, for one direction.
part proofs/slabbing

import ./directions { Direction }
import ./edging { Edger, Kerf }
import ./prices { Dimension, Length, Offer, Price }
import ./profiles { Profile }
import ./runs { Stretch }
import ./slabs {
  Slab, are_spaced, could_be_sawn, could_come_from, has_best_prices, have_best_prices, worth,
}
import ./stacks { Slot, are_stacked, is_in_table, slots_worth, suits_yields }
import ./yields { Yield, Yields, room_width }

// What's worked out once for a piece of log, and then used in every direction. For each length of
// board, there's an edger for each of the thicknesses.
pub type Slabber {
  pub readonly stretches: List<Stretch>,
  pub readonly price_list: List<Price>,
  pub readonly kerf: Kerf,
  thicknesses: List<Dimension>,
  edgers: Map<Length, List<Edger>>,
}
  claim every stretch in @stretches {
    @edgers.has(stretch.run.length)
      and are_made_from(
        @edgers[stretch.run.length],
        prices.offers(@price_list, stretch.run.length),
        @thicknesses,
        @kerf,
      )
  }

// Where a slab would be worth the same from several of the stretches, it gets the first of them.
pub fn Slabber.new(take stretches: List<Stretch>, price_list: [Price], kerf: Kerf) -> Slabber {
  claim result.stretches == stretches and result.price_list == price_list and result.kerf == kerf

  lengths = Set.of(stretches.map(stretch => stretch.run.length))
  var thicknesses = List<Dimension>()
  for length in lengths {
    invariant every done in lengths {
      _rest.has(done) or are_among(prices.offers(price_list, done), thicknesses)
    }

    add_thicknesses(edit thicknesses, prices.offers(price_list, length))
  }

  max_room = stretches.map(stretch => stretch.wood.max_width()).max() else 0
  var edgers = Map<Length, List<Edger>>()
  for length in lengths {
    invariant every done in lengths {
      _rest.has(done)
        or (edgers.has(done)
          and are_made_from(edgers[done], prices.offers(price_list, done), thicknesses, kerf))
    }

    offers = prices.offers(price_list, length)
    edgers[length] = thicknesses.map(thickness => Edger(thickness, offers, kerf, max_room))
  }

  Slabber { stretches, price_list, kerf, thicknesses, edgers }
}

fn add_thicknesses(edit thicknesses: List<Dimension>, offers: [Offer]) {
  claim are_among(offers, thicknesses)
  claim every thickness in old thicknesses { thicknesses.has(thickness) }

  for offer in offers { thicknesses.push_unique(offer.thickness) }
}

// The most valuable slabs that fit. Of those, it finds the ones that take the fewest cuts.
pub fn Slabber.saw(self, direction: Direction) -> List<Slab> {
  claim are_spaced(result, @kerf) and have_best_prices(result, @price_list)
  claim every slab in result {
    any stretch in @stretches { slab.run == stretch.run }
  }

  claim every rival: List<Slab> {
    if could_be_sawn(rival, @stretches, direction, @price_list, @kerf) {
      worth(rival) <= worth(result)
    }
  }

  var yields = @no_yields(direction)
  for source in 0..@stretches.size { @try_stretch(edit yields, source, direction) }

  prove every rival: List<Slab> {
    if could_be_sawn(rival, @stretches, direction, @price_list, @kerf) {
      suits_yields(rival, yields, @kerf)
    }
  } by {
    yields_are_enough(self, rival, yields, direction)
  }

  @center(stacks.most_valuable(yields, @kerf), yields, direction)
}

// What `saw` would get if it had none of the stretches, just the first, the first two, and so on.
pub fn Slabber.running_values(self, direction: Direction) -> List<Int> {
  var yields = @no_yields(direction), values: List<Int> = [0]
  for source in 0..@stretches.size {
    @try_stretch(edit yields, source, direction)
    values.push(stacks.most_valuable(yields, @kerf).sum(slot => slot.yield_in(yields).value))
  }

  values
}

fn Slabber.no_yields(self, direction: Direction) -> Yields {
  claim @has_tried(result, 0, direction)

  (bottom, size) = profiles.rows_around(@stretches.map(stretch => stretch.wood), direction)
  Yields(@thicknesses, bottom, size)
}

fn Slabber.try_stretch(self, edit yields: Yields, source: Int, direction: Direction) {
  claim if @has_tried(old yields, source, direction) { @has_tried(yields, source + 1, direction) }

  stretch = @stretches[source]
  yields.try_run(source, Profile(stretch.wood, direction), @edgers[stretch.run.length])
}

// A slab and the boards that it'll yield. `source` is the index of its stretch, and `row` is where
// its bottom is in that stretch's profile.
data Pick { source: Int, row: Int, thickness: Dimension, chosen: List<Offer> }

// Moves the slabs together until they have as much room to rise as to fall, each along its own run.
// A slab that has moved may get the same value from an earlier stretch or from wider boards, and
// then has other room, so they're centered again. No such change is ever undone, so this ends.
fn Slabber.center(
  self,
  take slots: List<Slot>,
  yields: Yields,
  direction: Direction,
) -> List<Slab> {
  proved require @has_tried(yields, @stretches.size, direction)
    and are_stacked(slots, yields, @kerf)
  claim are_spaced(result, @kerf) and have_best_prices(result, @price_list)
  claim every slab in result {
    any stretch in @stretches { slab.run == stretch.run }
  }

  claim worth(result) >= slots_worth(old slots, yields)

  // There may be thousands of stretches, so only those that are used have their profiles kept.
  var used = Map<Int, Profile>()
  loop {
    invariant @are_profiles(used, direction) and are_stacked(slots, yields, @kerf)

    @add_profiles(edit used, slots, yields, direction)
    picks = slots.map(slot => @pick(slot, yields, used))
    lift = (leeway(picks, 1, used, @kerf) - leeway(picks, -1, used, @kerf)).floor_div(2)
    if lift == 0 {
      slabs = picks.map(pick => @lay_out(pick, used[pick.source]))
      proof same_slabs(self, slabs, picks, slots, yields, used, direction)
      return slabs
    }

    moved = slots.map(slot => Slot { ..slot, row: slot.row + lift })
    prove every i in 0..slots.size { slots[i].worth(yields) <= moved[i].worth(yields) } by {
      moving_loses_nothing(self, picks[i], slots[i], moved[i], yields, direction)
    }

    slots = moved
  }
}

fn Slabber.add_profiles(
  self,
  edit used: Map<Int, Profile>,
  slots: [Slot],
  yields: Yields,
  direction: Direction,
) {
  proved require @are_profiles(used, direction)
  claim @are_profiles(used, direction)

  for slot in slots {
    source = slot.yield_in(yields).source
    if not used.has(source) { used[source] = Profile(@stretches[source].wood, direction) }
  }
}

fn Slabber.pick(self, slot: Slot, yields: Yields, used: Map<Int, Profile>) -> Pick {
  claim used.has(result.source)
  claim @is_pick_for(result, slot, yields, used[result.source])

  source = slot.yield_in(yields).source
  edger = @edgers[@stretches[source].run.length][slot.column]
  profile = used[source]
  row = yields.bottom + slot.row - profile.bottom
  chosen = edger.choose(profile.room(row, edger.thickness).width())
  Pick { source, row, thickness: edger.thickness, chosen }
}

fn Slabber.lay_out(self, pick: Pick, profile: Profile) -> Slab {
  claim @is_slab_for(result, pick, profile)

  Slab {
    bottom: profile.bottom + pick.row,
    thickness: pick.thickness,
    run: @stretches[pick.source].run,
    boards: edging.lay_out(pick.chosen, profile.room(pick.row, pick.thickness), @kerf),
  }
}

// How many steps the slabs can move together, with all their boards still fitting.
fn leeway(picks: [Pick], step: Int, used: Map<Int, Profile>, kerf: Kerf) -> Int {
  proved require step == 1 or step == -1
  claim result >= 0
  claim every pick in picks {
    every row in min(pick.row + step, pick.row + result * step)
        ..max(pick.row + step, pick.row + result * step) + 1 {
      result == 0 or pick.fits(row, used[pick.source], kerf)
    }
  }

  var steps = 0
  while not picks.is_empty()
      and picks.all(pick => pick.fits_at(pick.row + (steps + 1) * step, used[pick.source], kerf)) {
    steps += 1
  }

  steps
}

fn Pick.fits_at(self, row: Int, profile: Profile, kerf: Kerf) -> Bool {
  claim result == @fits(row, profile, kerf)

  row >= 0
    and row + @thickness < profile.rows.size
    and edging.width_needed(@chosen, kerf) <= profile.room(row, @thickness).width()
}
