// Groups plots into requests for the satellite's squares, and makes those requests.
import error
import json { Json }
import time { Date }
import web
import ./places { Square }
import ./plots { Plot }
import ./readings { Answer }
import ./services { SentReading }
import ./spans { Span }

const squares_per_request = 25

data Request { squares: List<Square>, span: Span }

spec fn Request.asks_for(self, square: Square, dates: Span) -> Bool {
  @squares.has(square) and @span.covers(dates)
}

// Each square is in one request, however many plots it holds, and neighbours go together.
fn plan(plots: [Plot], through: Date) -> List<Request> {
  // Each plot's square is asked for every date of its season so far.
  claim every plot in plots {
    if dates_wanted(plot, through) is some(span) {
      any request in result { request.asks_for(plot.location.square(), span) }
    }
  }

  in_groups(squares_wanted(plots, through))
}

fn dates_wanted(plot: Plot, through: Date) -> Span? {
  claim every position in 0..plot.season.terms.days_needed() {
    date = plot.season.date_at(position)
    (date <= through) == (result is some(span) and span.has(date))
  }

  plot.season.span().through(through)
}

fn squares_wanted(plots: [Plot], through: Date) -> Map<Square, Span> {
  claim every plot in plots {
    if dates_wanted(plot, through) is some(span) {
      result.get(plot.location.square()) is some(asked) and asked.covers(span)
    }
  }

  var wanted = Map<Square, Span>()
  for plot in plots {
    span = dates_wanted(plot, through) else continue
    spans.widen(edit wanted, plot.location.square(), span)
  }

  wanted
}

fn in_groups(wanted: Map<Square, Span>) -> List<Request> {
  claim every square, span in wanted {
    any request in result { request.asks_for(square, span) }
  }

  in_order = wanted.entry_list().sorted_by(entry => entry.key)
  var requests = List<Request>(), done = 0
  while done < in_order.size {
    invariant every entry in in_order[..done] {
      any request in requests { request.asks_for(entry.key, entry.value) }
    }

    end = min(done + squares_per_request, in_order.size)
    requests.push(request_for(in_order[done..end]))
    done = end
  }

  requests
}

fn request_for(group: [MapEntry<Square, Span>]) -> Request {
  require not group.is_empty()
  claim every entry in group { result.asks_for(entry.key, entry.value) }

  var span = group[0].value
  for entry in group { span = span.joined(entry.value) }
  Request { squares: group.map(entry => entry.key), span }
}

data Reply is Json { squares: Map<Text, List<SentReading>> }

fn Request.send(self, api: web.Client) -> List<(Square, Answer)> {
  names = @squares.map(square => square.name()).join(",")
  path: Url = "/rainfall?squares={names}&from={@span.first}&to={@span.last}"
  reply = services.get<Reply>(api, path, "squares")

  // Leaving a square out isn't the same as saying that it has no readings, which lets gauges in.
  @squares.map(square => {
    sent = reply.squares.get(square.name()) else fail error.other("the reply leaves out a square")
    (square, services.answer(@span, sent))
  })
}

// A square whose request fails is left out of the result.
pub fn fetch(api: web.Client, plots: [Plot], through: Date) -> Map<Square, Answer> {
  services.send_all(
    plan(plots, through),
    send: request => request.send(api),
    lost: request => "no satellite readings for {request.squares.size} of the squares",
  )
}
