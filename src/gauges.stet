// Picks the gauges that may fill a plot's gaps, and puts them in the order that they're tried.
import ./definitions { Gauges }
import ./plots { Plot }

pub data NearGauge { id: Text, km: F64 }

// Gauges are ranked by this, since `km` can differ in its last digits for two that are equally far.
fn NearGauge.metres(self) -> F64 {
  claim @km.is_nan() or not result.is_nan()  // A NaN has no place in an order.

  (@km * 1000.0).round()
}

// Whether the definitions and the plot both permit this gauge, and `km` is its distance, in reach.
pub spec fn may_fill_gaps(near: NearGauge, plot: Plot, gauges: Gauges?) -> Bool {
  plot.may_use_gauges
    and gauges is some(rule)
    and rule.permitted.get(near.id) is some(place)
    and near.km == plot.location.km_to(place)
    and near.km <= rule.max_km
}

// Returns the gauges that may fill a plot's gaps, nearest first to the metre. A tie goes by id.
pub fn near_gauges(plot: Plot, gauges: Gauges?) -> List<NearGauge> {
  claim every near in result { may_fill_gaps(near, plot, gauges) }

  // None is left out.
  claim if plot.may_use_gauges and gauges is some(rule) {
    every id, place in rule.permitted {
      if plot.location.km_to(place) <= rule.max_km {
        any near in result { near.id == id }
      }
    }
  }

  // The order is strict, so none is listed twice.
  claim every at, later in result {
    every earlier in result[..at] {
      earlier.metres() < later.metres()
        or (earlier.metres() == later.metres() and earlier.id < later.id)
    }
  }

  if not plot.may_use_gauges { return [] }
  rule = gauges else return []
  var found = List<NearGauge>()
  for id, place in rule.permitted {
    invariant every near in found { not _rest.has(near.id) and may_fill_gaps(near, plot, gauges) }
    invariant every at, later in found {
      every earlier in found[..at] { earlier.id != later.id }
    }

    km = plot.location.km_to(place)
    if km <= rule.max_km { found.push(NearGauge { id, km }) }
  }

  spec unsorted = found
  found.sort_by(near => (near.metres(), near.id[..]))

  // A distance that's in reach isn't a NaN, so the sort had a true order to go by.
  prove every near in found { near.km <= rule.max_km }
  prove every near in found { not near.metres().is_nan() }

  // Sorting lost no gauge, and repeated none.
  prove every near in unsorted {
    any other in found { other.id == near.id }
  }

  prove every at, later in found {
    every earlier in found[..at] { earlier.id != later.id }
  }

  // The key is a pair, so its order is taken a part at a time: the metres, and then the id.
  prove every at, later in found {
    every earlier in found[..at] { earlier.metres() <= later.metres() }
  }

  prove every at, later in found {
    every earlier in found[..at] { earlier.metres() < later.metres() or earlier.id <= later.id }
  }

  found
}

// Returns a plot's gauges in the order that they're tried: the one that it names, and then the
// others, nearest first. Requests are planned from `near_gauges`, so a choice can't change them.
pub fn ranked_gauges(plot: Plot, gauges: Gauges?) -> List<NearGauge> {
  spec nearby = near_gauges(plot, gauges)
  claim if plot.preferred_gauge is none { identical(result, nearby) }

  // A choice never lets in a gauge that the plot may not use, or costs it one that it may.
  claim every near in result { may_fill_gaps(near, plot, gauges) }
  claim result.size == nearby.size

  // The named gauge comes first. Those that it passed move back one place, and the rest stay.
  claim every place, chosen in nearby {
    if plot.preferred_gauge == some(chosen.id) {
      identical(result[0], chosen) and every other in 0..nearby.size {
        if other != place {
          identical(result[if other < place { other + 1 } else { other }], nearby[other])
        }
      }
    }
  }

  var ranked = near_gauges(plot, gauges)
  if plot.preferred_gauge is some(id) and ranked.find_where(near => near.id == id) is some(at) {
    named = ranked.remove(at)
    ranked.insert(0, named)
  }

  ranked
}

// ## What's proved of a choice of gauge

// Plots share their requests, so the gauges to ask mustn't depend on any plot's choice.
pub proof fn a_choice_leaves_the_near_gauges_alone(plot: Plot, choice: Text?, gauges: Gauges?) {
  claim identical(
    near_gauges(Plot { ..plot, preferred_gauge: choice }, gauges),
    near_gauges(plot, gauges),
  )
}
