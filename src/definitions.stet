// The lender's definitions for one season, which are read from a JSON file.
import json { Json }
import time { Date, epoch_day }
import ./crops { Crop }
import ./dry_runs { Window }
import ./inputs { Invalid }
import ./onset
import ./places { Area, Location }
import ./rain { DayCount, Mm, max_days }
import ./spans { Span }
import ./verdicts { Terms }

pub data Definitions {
  area: Area?,
  planting: SeasonDates,
  wet_day_mm: Threshold,
  rains: Rains,
  crops: Map<Text, Crop>,
  gauges: Gauges?,
}
  where planting.joined(rains.start_between).day_count() <= 365,
    "planting and rains.start_between must all be within 365 days, so check their years"

pub data Rains {
  start_between: SeasonDates,
  total_mm: Threshold,
  over_days: DayCount,
  watch_days: WatchDays,
  false_start_dry_days: DayCount,
}
  where watch_days == 0 or false_start_dry_days <= watch_days,
    "false_start_dry_days can't fit in watch_days"

pub data Gauges { max_km: Km, permitted: Map<GaugeId, Location> }

pub Definitions is Json

pub type Threshold = Mm where it > 0, "must be more than 0"
pub type WatchDays = Int where 0 <= it <= max_days
pub type Km = F64 where it >= 0.0, "can't be negative"
pub type GaugeId = Text where not it.is_blank(), "can't be blank"

// This leaves room for the longest stages before the calendar ends, in 9999.
pub type SeasonDates = Span where it.last.year < 9900, "must be before the year 9900"

// A mistyped place would take a gauge away from its plots, and let a farther one stand in.
fn Definitions.gauges_outside_area(self) -> List<Text> {
  area = @area else return []
  rule = @gauges else return []
  var outside = List<Text>()
  for id, place in rule.permitted {
    if not area.has(place) { outside.push(id) }
  }

  outside
}

// A name that isn't known is refused, so that a misspelled definition can't go unnoticed.
pub fn parse(text: Str) -> Definitions {
  // Every permitted gauge is inside the area, if there is one.
  claim if succeeds and result.area is some(area) and result.gauges is some(rule) {
    every _, place in rule.permitted {
      area.south <= place.latitude <= area.north and area.west <= place.longitude <= area.east
    }
  }

  rules = json.decode_strict<Definitions>(text, accepts_non_finite: false) catch e {
    fail Invalid { problems: ["{e}"] }
  }

  problems = rules.gauges_outside_area().map(id => "gauge \"{id}\" is outside the area")
  if not problems.is_empty() { fail Invalid { problems } }
  rules
}

// The days that one plot's verdict may depend on, and the terms that it's judged by.
pub data Season { first: Date, terms: Terms }

// The date of a position, for claims. Unlike `date`, it can't panic.
pub spec fn Season.date_at(self, position: Int) -> Date {
  time.date_of_epoch_day(epoch_day(@first) + position)
}

pub fn Season.date(self, position: Int) -> Date {
  claim result == @date_at(position)
  claim epoch_day(result) == epoch_day(@first) + position

  @first.plus_days(position) else panic("a season ends before the calendar does")
}

pub fn Season.dates(self) -> List<Date> {
  claim result.size == @terms.days_needed()
  claim every position, date in result { date == @date_at(position) } by {
    time.epoch_day_round_trip(date)
  }

  span = @span()
  span.first.through(span.last)
}

pub fn Season.span(self) -> Span {
  claim result.first == @first
  claim epoch_day(result.last) - epoch_day(result.first) + 1 == @terms.days_needed()

  Span { first: @first, last: @date(@terms.days_needed() - 1) }
}

// Returns the positions of the dates that are in both the season and `span`.
pub fn Season.window(self, span: Span) -> Window {
  claim result.end <= @terms.days_needed()
  claim every position in 0..@terms.days_needed() {
    (position >= result.first) == (epoch_day(@first) + position >= epoch_day(span.first))
      and (position < result.end) == (epoch_day(@first) + position <= epoch_day(span.last))
  }

  size = @terms.days_needed()
  Window {
    first: time.days_between(@first, span.first).clamp(0, size),
    end: (time.days_between(@first, span.last) + 1).clamp(0, size),
  }
}

pub fn Definitions.season(self, crop: Crop, planted: Date) -> Season {
  // Each position in the terms stands for the date that the lender gave.
  spec origin = epoch_day(result.first)
  spec rule = result.terms.rains
  claim origin + result.terms.planted == epoch_day(planted)
  claim origin + rule.search.first == epoch_day(@rains.start_between.first)
  claim origin + rule.search.end - 1 == epoch_day(@rains.start_between.last)

  claim result.terms.crop == crop
    and rule.wet_mm == @wet_day_mm
    and rule.total_mm == @rains.total_mm
    and rule.over_days == @rains.over_days
    and rule.watch_days == @rains.watch_days
    and rule.false_start_dry_days == @rains.false_start_dry_days

  search = @rains.start_between
  first = min(planted, search.first)
  rains = onset.Rule {
    search: Window {
      first: time.days_between(first, search.first),
      end: time.days_between(first, search.last) + 1,
    },
    wet_mm: @wet_day_mm,
    total_mm: @rains.total_mm,
    over_days: @rains.over_days,
    watch_days: @rains.watch_days,
    false_start_dry_days: @rains.false_start_dry_days,
  }

  Season { first, terms: Terms { rains, planted: time.days_between(first, planted), crop } }
}
