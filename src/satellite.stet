// Groups plots into requests for the satellite's squares, and makes those requests.
import error
import json { Json }
import tasks
import time { Date }
import web
import ./places { Square }
import ./plots { Plot }
import ./readings { Answer }
import ./services { SentReading }
import ./spans { Span }

const squares_per_request = 25

data Request { squares: List<Square>, span: Span }

// Each square is in one request, however many plots it holds, and neighbours go together.
fn plan(plots: [Plot], through: Date) -> List<Request> {
  var wanted = Map<Square, Span>()
  for plot in plots {
    span = plot.season.span().through(through) else continue
    edit so_far = wanted.get_or_insert(plot.location.square(), span)
    so_far = so_far.joined(span)
  }

  var requests = List<Request>()
  in_order = wanted.entry_list().sorted_by(entry => entry.key)
  for group in in_order.chunks(squares_per_request) {
    var span = group[0].value
    for entry in group { span = span.joined(entry.value) }
    requests.push(Request { squares: group.map(entry => entry.key), span })
  }

  requests
}

data Reply is Json { squares: Map<Text, List<SentReading>> }

fn Request.send(self, api: web.Client) -> List<(Square, Answer)> {
  names = @squares.map(square => square.name()).join(",")
  reply = api.get_json<Reply>("/rainfall?squares={names}&from={@span.first}&to={@span.last}")

  // Leaving a square out isn't the same as saying that it has no readings, which lets gauges in.
  @squares.map(square => {
    sent = reply.squares.get(square.name()) else fail error.other("the reply leaves out a square")
    (square, services.answer(@span, sent))
  })
}

// A request that fails is logged, and its squares are left out of the result.
pub fn fetch(api: web.Client, plots: [Plot], through: Date) -> Map<Square, Answer> {
  replies = tasks.map(plan(plots, through), max_tasks: services.calls_at_once, request => {
    request.send(api) catch e {
      Log.line("rainfall: no satellite readings for {request.squares.size} of the squares: {e}")
      List<(Square, Answer)>()
    }
  })

  var answers = Map<Square, Answer>()
  for reply in take replies {
    for (square, answer) in take reply { answers[square] = answer }
  }

  answers
}
