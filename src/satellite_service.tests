import ./samples { date, plots_of }

const neighbours = "a,-1.51,37.26,beans,2026-10-10,yes\nb,-1.54,37.29,beans,2026-11-01,yes"

test "plots in one square share a request, which stops at the last day wanted" {
  plots = plots_of(neighbours)
  [request] = plan(plots, date("2027-03-01")) else panic("expected one request")
  expect request.squares.size == 1 and request.span.text() == "2026-10-01 to 2026-12-20"
  expect plan(plots, date("2026-10-05"))[0].span.text() == "2026-10-01 to 2026-10-05"
  expect plan(plots, date("2026-09-30")).is_empty()
}

type PlantingDay = Int where 1 <= it <= 30

test "one request covers each plot, and there are as few as can be" (
  squares: u8,
  days: [PlantingDay; 7],
) {
  rows = List.filled_by(2 * Int(squares), at => {
    place = "{F64(at / 2 % 16) / 10.0},{37.0 + F64(at / 32) / 10.0}"
    "p{at},{place},beans,2026-11-{days[at % 7].zero_pad(2)},yes"
  })

  plots = plots_of(rows.join("\n"))
  requests = plan(plots, date("2027-03-01"))
  expect requests.size == Int(squares).ceil_div(25)
  for plot in plots {
    covering = requests.filter(request => request.squares.has(plot.location.square()))
    expect covering.size == 1 and covering[0].span.joined(plot.season.span()) == covering[0].span
  }
}

fn fetched(replies: [(u16, Str)]) -> Map<Square, Answer> {
  var http = web.FakeHttp { replies: replies.map(((status, body)) => web.reply(status, body)) }
  api = services.client("https://satellite.example")
  with Http = edit http { fetch(api, plots_of(neighbours), date("2026-10-05")) }
}

test "a request that fails once is made again" {
  body = `{"squares": {"-1.525:37.275": [{"date": "2026-10-01", "mm": 4.5, "status": "final"}]}}`
  answers = fetched([(500, ""), (200, body)])
  expect answers.values()[0].history.values()[0].amount == :agreed(4.5)
  expect answers.values()[0].asked.text() == "2026-10-01 to 2026-10-05"
}

test "a reply that can't be trusted gives no history, and an empty one gives an empty history" {
  bad = each(
    "<html>",
    `{"squares": {}}`,
    `{"squares": {"-1.525:37.275": [{"date": "2026-10-01", "mm": 0, "status": "forecast"}]}}`,
  )
  expect fetched([(200, bad)]).is_empty()
  expect fetched([(404, "")]).is_empty()
  expect fetched([(200, `{"squares": {"-1.525:37.275": []}}`)]).size == 1
}

test "a reply whose amounts have another name isn't taken for days that the satellite missed" {
  body = `{"squares": {"-1.525:37.275": [{"date": "2026-10-01", "rain": 8, "status": "final"}]}}`
  expect fetched([(200, body)]).is_empty()
}

test "an mm of null is a day with no amount" {
  body = `{"squares": {"-1.525:37.275": [{"date": "2026-10-01", "mm": null, "status": "final"}]}}`
  expect fetched([(200, body)]).values()[0].history.values()[0].amount is :gap
}

test "one request that fails loses only its own squares" {
  rows = List.filled_by(26, at => "p{at},{F64(at) / 10.0},37,beans,2026-10-10,yes")
  body = `{"squares": {"0.025:37.025": [], "2.525:37.025": []}}`
  var http = web.FakeHttp { replies: [web.reply(404), web.reply(200, body)] }
  api = services.client("https://satellite.example")
  with Http = edit http {
    answers = fetch(api, plots_of(rows.join("\n")), date("2026-10-05"))
    expect answers.keys().map(square => square.name()) == ["2.525:37.025"]
  }
}
