// The satellite and gauge services that README.md defines, with the readings that a test gives
// them.
import json
import time { Date }
import server/scenarios { FakeResponse, PeerRequest, Peers }
import ../samples { date }

// ## Readings

// A service may send more places than the program keeps, or an impossible amount.
pub type Amount = Decimal(13)

// What a reading says of its day. An `mm` of none is sent as null.
pub data Said { status: Text, mm: Amount? }

pub fn final(mm: Amount?) -> Said { Said { status: "final", mm } }
pub fn preliminary(mm: Amount?) -> Said { Said { status: "preliminary", mm } }

pub data Sent { day: Date, said: Said }

// Returns one reading for each day from 1 October to 31 December 2026.
pub fn daily(said_on: fn(Date) -> Said) -> List<Sent> {
  date("2026-10-01").through(date("2026-12-31")).map(day => Sent { day, said: said_on(day) })
}

// ## JSON

data Member { name: Text, json: Text }

fn object(members: [Member]) -> Text {
  "\{{members.map(member => "{json.quote(member.name)}: {member.json}").join(", ")}\}"
}

fn reading_json(sent: Sent) -> Text {
  amount = sent.said.mm.map(mm => copy "{mm}".without_trailing_zeros()) else "null"
  object([
    Member { name: "date", json: json.quote("{sent.day}") },
    Member { name: "mm", json: amount },
    Member { name: "status", json: json.quote(sent.said.status) },
  ])
}

// ## The services

pub shared type Services {
  pub readings: Map<Text, List<Sent>> = Map(),  // by a square's name or a gauge's id
  pub asked: List<Text> = [],                   // each request's squares or gauge, and its dates
}

fn Services.readings_json(self, source: Str, first: Date, last: Date) -> Text {
  all = @readings.get(source) else return "[]"
  json.raw_list(all.filter(sent => first <= sent.day <= last).map(reading_json))
}

pub Services is Peers {
  fn respond(edit self, request: PeerRequest) -> FakeResponse {
    [subject, from, to] = request.query.values() else return FakeResponse { status: 400 }
    @asked.push("{subject} {from} {to}")
    (first, last) = (date(from), date(to))
    top = match (request.peer[..], request.route.join(" "), request.query.keys().join(" ")) {
      ("satellite", "GET rainfall", "squares from to") => {
        squares =
          subject.split(',').map(name => Member { name, json: @readings_json(name, first, last) })
        Member { name: "squares", json: object(squares) }
      }
      ("gauges", "GET readings", "gauge from to") => Member {
        name: "readings",
        json: @readings_json(subject, first, last),
      }
      else => return FakeResponse { status: 404 }
    }

    FakeResponse { body: object([top]) }
  }
}
