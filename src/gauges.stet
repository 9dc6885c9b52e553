// Asks the gauge service about the days that the satellite missed.
import json { Json }
import tasks
import time { Date }
import web
import ./definitions { Gauges }
import ./evidence { Fetched, near_gauges }
import ./plots { Plot }
import ./readings { Answer }
import ./services { SentReading }
import ./spans { Span }

// Returns the span from the first to the last day for which the satellite said it had no amount.
fn satellite_gaps(plot: Plot, fetched: Fetched, through: Date) -> Span? {
  days = fetched.evidence(plot, none, through).days
  first = try days.find_where(day => day is :no_data)
  last = try days.find_last_where(day => day is :no_data)
  Span { first: plot.season.date(first), last: plot.season.date(last) }
}

// Returns the dates to ask of each gauge that may fill a gap.
pub fn plan(plots: [Plot], rule: Gauges?, fetched: Fetched, through: Date) -> Map<Text, Span> {
  var wanted = Map<Text, Span>()
  for plot in plots {
    nearby = near_gauges(plot, rule)
    if nearby.is_empty() { continue }
    gaps = satellite_gaps(plot, fetched, through) else continue
    for near in nearby {
      edit so_far = wanted.get_or_insert(near.id, gaps)
      so_far = so_far.joined(gaps)
    }
  }

  wanted
}

data Reply is Json { readings: List<SentReading> }

fn ask(api: web.Client, id: Str, span: Span) -> Answer {
  reply = api.get_json<Reply>("/readings?gauge={id}&from={span.first}&to={span.last}")
  services.answer(span, reply.readings)
}

// A request that fails is logged, and its gauge is left out of the result.
pub fn fetch(api: web.Client, wanted: Map<Text, Span>) -> Map<Text, Answer> {
  requests = wanted.entry_list()
  replies = tasks.map(requests, max_tasks: services.calls_at_once, request => {
    some(ask(api, request.key, request.value)) catch e {
      Log.line("rainfall: no readings from gauge {request.key}: {e}")
      none
    }
  })

  var answers = Map<Text, Answer>()
  for at, reply in take replies {
    if reply is some(found) { answers[requests[at].key] = found }
  }

  answers
}
