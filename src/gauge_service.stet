// Asks the gauge service about the days that the satellite missed.
import json { Json }
import time { Date }
import web
import ./definitions { Gauges }
import ./fetched { Fetched, Source }
import ./gauges { NearGauge, near_gauges }
import ./plots { Plot }
import ./readings { Answer }
import ./services { SentReading }
import ./spans { Span }

// Returns the span from the first to the last day for which the satellite said it had no amount.
fn satellite_gaps(plot: Plot, fetched: Fetched, through: Date) -> Span? {
  claim every position in 0..plot.season.terms.days_needed() {
    date = plot.season.date_at(position)
    if date <= through and fetched.lacks(:satellite(plot.location.square()), date) {
      result is some(gaps) and gaps.has(date)
    }
  }

  satellite = Source.satellite(plot.location.square())
  missed = plot.season.dates().filter(date => {
    date <= through and fetched.settled(satellite, date) is some(reading) and reading.amount is :gap
  })

  Span { first: try missed.first(), last: try missed.last() }
}

// Returns the dates to ask of each gauge that may fill a gap.
fn plan(plots: [Plot], rule: Gauges?, fetched: Fetched, through: Date) -> Map<Text, Span> {
  // Every gauge that a plot may use is asked about all of that plot's gaps.
  claim every plot in plots {
    every near in near_gauges(plot, rule) {
      if satellite_gaps(plot, fetched, through) is some(gaps) {
        result.get(near.id) is some(asked) and asked.covers(gaps)
      }
    }
  }

  var wanted = Map<Text, Span>()
  for at, plot in plots {
    invariant every done in plots[..at] {
      every near in near_gauges(done, rule) {
        if satellite_gaps(done, fetched, through) is some(gaps) {
          wanted.get(near.id) is some(asked) and asked.covers(gaps)
        }
      }
    }

    nearby = near_gauges(plot, rule)
    if nearby.is_empty() { continue }
    gaps = satellite_gaps(plot, fetched, through) else continue
    want_from_each(edit wanted, nearby, gaps)
  }

  wanted
}

fn want_from_each(edit wanted: Map<Text, Span>, nearby: [NearGauge], gaps: Span) {
  claim every near in nearby { wanted.get(near.id) is some(now) and now.covers(gaps) }
  claim every id: Text {
    if (old wanted).get(id) is some(was) { wanted.get(id) is some(now) and now.covers(was) }
  }

  for near in nearby { spans.widen(edit wanted, near.id, gaps) }
}

data Reply is Json { readings: List<SentReading> }

fn ask(api: web.Client, id: Str, span: Span) -> Answer {
  reply =
    services.get<Reply>(api, "/readings?gauge={id}&from={span.first}&to={span.last}", "readings")
  services.answer(span, reply.readings)
}

// Fetches the readings that may fill the satellite's gaps. A gauge whose request fails is left out
// of the result.
pub fn fetch(
  api: web.Client,
  plots: [Plot],
  rule: Gauges?,
  fetched: Fetched,
  through: Date,
) -> Map<Text, Answer> {
  services.send_all(
    plan(plots, rule, fetched, through).entry_list(),
    send: request => [(request.key, ask(api, request.key, request.value))],
    lost: request => "no readings from gauge {request.key}",
  )
}
