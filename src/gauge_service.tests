import ./readings { Reading, Settled }
import ./samples { date, example_rules, katumani, plots_of, rules_with_gauges, valley }

// Plans through 9 October, for a satellite that missed some days of that month, and sent readings
// that disagree for others.
fn planned(rows: Str, missed: [Int], disputed: [Int] = []) -> List<Text> {
  plots = plots_of(rows)
  through = date("2026-10-09")
  seen = date("2026-10-01").through(through).filter(day => not missed.has(day.day))
  var sent = seen.map(day => Reading { date: day, status: :final, mm: 0 })
  for day in seen {
    if disputed.has(day.day) { sent.push(Reading { date: day, status: :final, mm: 12 }) }
  }

  asked = Span { first: date("2026-10-01"), last: through }
  answer = Answer { asked, history: readings.settle(sent) }
  squares = Map.of(plots, plot => (plot.location.square(), answer))
  plan(plots, example_rules().gauges, Fetched { squares }, through)
    .map((id, span) => "{id}: {span.text()}")
}

test "a gauge is asked only about gaps that it may fill" {
  near = "a,-1.57,37.24,maize,2026-10-05"
  expect planned("{near},yes", [3, 6]) == ["katumani: 2026-10-03 to 2026-10-06"]
  expect planned("{near},yes", []).is_empty()
  expect planned("{near},yes", [], disputed: [3]).is_empty()
  expect planned("{near},yes", [5], disputed: [3, 8]) == ["katumani: 2026-10-05 to 2026-10-05"]
  expect planned("{near},no", [3]).is_empty()
  expect planned("b,2,37,maize,2026-10-05,yes", [3]).is_empty()
}

test "a gauge that two plots share is asked about the gaps of both" {
  plots = plots_of("a,-1.57,37.24,maize,2026-10-05,yes\nb,-1.57,37.26,maize,2026-10-05,yes")
  asked = Span { first: date("2026-10-01"), last: date("2026-10-09") }
  var fetched = Fetched { squares: Map() }
  for at, missed in each([2, 7], [7, 2]) {
    seen = asked.first.through(asked.last).filter(day => day.day != missed)
    history = readings.settle(seen.map(day => Reading { date: day, status: :final, mm: 0 }))
    fetched.squares[plots[at].location.square()] = Answer { asked, history }
  }

  expect plan(plots, example_rules().gauges, fetched, asked.last).map((_, span) => span.text())
    == ["2026-10-02 to 2026-10-07"]
}

test "naming a gauge doesn't move its request ahead of others" {
  var plots = plots_of("a,-1.57,37.24,maize,2026-10-05,yes")
  plots[0].preferred_gauge = "valley"
  asked = Span { first: date("2026-10-01"), last: date("2026-10-09") }
  squares = Map.of(plots, plot => (plot.location.square(), Answer { asked, history: Map() }))
  rules = rules_with_gauges([katumani, valley])
  expect plan(plots, rules.gauges, Fetched { squares }, asked.last).keys() == ["katumani", "valley"]
}

test "a gauge that fails is left out, and the others are kept" {
  plots = plots_of("a,-1.57,37.24,maize,2026-10-05,yes")
  day = Span { first: date("2026-10-03"), last: date("2026-10-03") }
  squares = Map.of(plots, plot => (plot.location.square(), Answer { asked: day, history: Map() }))
  rule = rules_with_gauges([katumani, valley]).gauges
  body = `{"readings": [{"date": "2026-10-03", "mm": 7, "status": "preliminary"}]}`
  var http = web.FakeHttp { replies: [web.reply(404), web.reply(200, body)] }
  with Http = edit http {
    api = services.client("https://gauges.example")
    answers = fetch(api, plots, rule, Fetched { squares }, day.last)
    expect answers.keys() == ["valley"] and answers.values()[0].asked == day
    expect answers.values()[0].history
      == Map.of_pairs([(day.first, Settled { status: :preliminary, amount: :agreed(7) })])
  }
}
