// Chooses the parallel cuts that divide the wood into slabs, for one direction. It fills a table of
// yields from every stretch, finds the best stack in that table, and centers it.
part centering, proofs/slabbing, proofs/centering

import ./directions { Direction }
import ./edging { Edger, Kerf }
import ./prices { Dimension, Length, Offer, Price }
import ./profiles { Profile }
import ./runs { Stretch }
import ./slabs {
  Slab, are_spaced, could_be_sawn, could_come_from, has_best_prices, have_best_prices, worth,
}
import ./stacks { Slot, are_stacked, is_in_table, slots_worth, suits_yields }
import ./yields { Yield, Yields, room_width }

// What's worked out once for a piece of log, and then used in every direction. For each length of
// board, there's an edger for each of the thicknesses.
pub type Slabber {
  pub readonly stretches: List<Stretch>,
  pub readonly price_list: List<Price>,
  pub readonly kerf: Kerf,
  thicknesses: List<Dimension>,
  edgers: Map<Length, List<Edger>>,
}
  claim every stretch in @stretches {
    @edgers.has(stretch.run.length)
      and are_made_from(
        @edgers[stretch.run.length],
        prices.offers(@price_list, stretch.run.length),
        @thicknesses,
        @kerf,
      )
  }

// Where a slab would be worth the same from several of the stretches, it gets the first of them.
pub fn Slabber.new(take stretches: List<Stretch>, price_list: [Price], kerf: Kerf) -> Slabber {
  claim result.stretches == stretches and result.price_list == price_list and result.kerf == kerf

  lengths = Set.of(stretches.map(stretch => stretch.run.length))
  var thicknesses = List<Dimension>()
  for length in lengths {
    invariant every done in lengths {
      _rest.has(done) or are_among(prices.offers(price_list, done), thicknesses)
    }

    add_thicknesses(edit thicknesses, prices.offers(price_list, length))
  }

  max_room = stretches.map(stretch => stretch.wood.max_width()).max() else 0
  var edgers = Map<Length, List<Edger>>()
  for length in lengths {
    invariant every done in lengths {
      _rest.has(done)
        or (edgers.has(done)
          and are_made_from(edgers[done], prices.offers(price_list, done), thicknesses, kerf))
    }

    offers = prices.offers(price_list, length)
    edgers[length] = thicknesses.map(thickness => Edger(thickness, offers, kerf, max_room))
  }

  Slabber { stretches, price_list, kerf, thicknesses, edgers }
}

fn add_thicknesses(edit thicknesses: List<Dimension>, offers: [Offer]) {
  claim are_among(offers, thicknesses)
  claim every thickness in old thicknesses { thicknesses.has(thickness) }

  for offer in offers { thicknesses.push_unique(offer.thickness) }
}

// The most valuable slabs that fit. Of those, it finds the ones that take the fewest cuts.
pub fn Slabber.saw(self, direction: Direction) -> List<Slab> {
  claim are_spaced(result, @kerf) and have_best_prices(result, @price_list)
  claim every slab in result {
    any stretch in @stretches { slab.run == stretch.run }
  }

  claim every rival: List<Slab> {
    if could_be_sawn(rival, @stretches, direction, @price_list, @kerf) {
      worth(rival) <= worth(result)
    }
  }

  var yields = @no_yields(direction)
  for source in 0..@stretches.size { @try_stretch(edit yields, source, direction) }

  prove every rival: List<Slab> {
    if could_be_sawn(rival, @stretches, direction, @price_list, @kerf) {
      suits_yields(rival, yields, @kerf)
    }
  } by {
    yields_are_enough(self, rival, yields, direction)
  }

  @center(stacks.most_valuable(yields, @kerf), yields, direction)
}

// What `saw` would get if it had none of the stretches, just the first, the first two, and so on.
pub fn Slabber.running_values(self, direction: Direction) -> List<Int> {
  var yields = @no_yields(direction), values: List<Int> = [0]
  for source in 0..@stretches.size {
    @try_stretch(edit yields, source, direction)
    values.push(stacks.most_valuable(yields, @kerf).sum(slot => slot.yield_in(yields).value))
  }

  values
}

fn Slabber.no_yields(self, direction: Direction) -> Yields {
  claim @has_tried(result, 0, direction)

  (bottom, size) = profiles.rows_around(@stretches.map(stretch => stretch.wood), direction)
  Yields(@thicknesses, bottom, size)
}

fn Slabber.try_stretch(self, edit yields: Yields, source: Int, direction: Direction) {
  claim if @has_tried(old yields, source, direction) { @has_tried(yields, source + 1, direction) }

  stretch = @stretches[source]
  yields.try_run(source, Profile(stretch.wood, direction), @edgers[stretch.run.length])
}
