// What the satellite and gauge services have in common.
import error
import json { Json }
import tasks
import time { Date }
import web
import ./rain { Millionths, Mm }
import ./readings { Answer, Reading, Status }
import ./spans { Span }

const calls_at_once = 4

// Every call only reads, so it's safe to repeat after any error of the server's.
pub fn client(url: Url) -> web.Client {
  retry = web.Retry { max_attempts: 3, first_delay: 1s, statuses: [429, 500, 502, 503, 504] }
  web.Client { site: web.site(url), timeout: 30s, retry }
}

const json_request = web.Request {
  headers: [("accept", "application/json")],
  decompress: true,
  allow_close_delimited: true,
}

// What's below the top is left for the reply's type to judge.
const top_only = json.Options { max_depth: 1, keep_deeper_raw: true, allow_duplicates: true }

// Gets a reply that has only `name` at its top. Any other, such as "error" or "next", may say that
// the reply is incomplete, and the days that it lacks would pass for gaps.
pub fn get<T: Json + Owned>(api: web.Client, path: Url, name: Str) -> T {
  response = api.request(path, json_request)
  top = json.parse_with(response.parse_json<json.RawJson>().text(), top_only)
  if top.root().value() is :object(members) {
    for member in members {
      if member.name != name {
        fail error.other("the reply has an unknown name at its top: {member.name}")
      }
    }
  }

  response.parse_json<T>()
}

// Sends the requests, and collects each source's answer. A request that fails is logged, in the
// words of `lost`, and its sources are left out of the result.
pub fn send_all<R, K: Key + Copy + Owned, E: Shown>(
  requests: [R],
  send: concurrent fn(R) -> List<(K, Answer)> fails E,
  lost: concurrent fn(R) -> LogLine,
) -> Map<K, Answer> {
  replies = tasks.map(requests, max_tasks: calls_at_once, request => {
    send(request) catch e {
      Log.line("rainfall: {lost(request)}: {e}")
      List<(K, Answer)>()
    }
  })

  var answers = Map<K, Answer>()
  for reply in take replies {
    for (source, sent) in take reply { answers[source] = sent }
  }

  answers
}

// A null `mm` is some(none). One that's left out may be under another name, so it isn't a gap.
pub data SentReading { date: Date, status: Status, mm: F64?? } where mm is not none, "has no mm"

pub SentReading is Json

// An impossible amount, such as the -9999 that often marks a gap, is no data. Rounding down keeps a
// day that's just under the lender's threshold dry.
fn usable_mm(sent: F64?) -> Mm? { Mm.of(try Millionths.from_float(try sent, :floor)) }

pub fn answer(asked: Span, sent: [SentReading]) -> Answer {
  history = readings.settle(sent.map(one => Reading {
    date: one.date,
    status: one.status,
    mm: usable_mm(one.mm else panic("a reading has an mm")),
  }))

  Answer { asked, history }
}
