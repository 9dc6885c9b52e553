// The satellite and gauge services that README.md defines, with the readings that a test gives
// them.
import json
import time { Date }
import server/scenarios { FakeResponse, PeerRequest, Peers }
import ../samples { date }

// ## Readings

// A service may send more places than the program keeps, or an impossible amount.
pub type Amount = Decimal(13)

// What a reading says of its day. An `mm` of none is sent as null.
pub data Said { status: Text, mm: Amount? }

pub fn final(mm: Amount?) -> Said { Said { status: "final", mm } }
pub fn preliminary(mm: Amount?) -> Said { Said { status: "preliminary", mm } }

pub data Sent { day: Date, said: Said }

// Returns one reading for each day from 1 October to 31 December 2026.
pub fn daily(said_on: fn(Date) -> Said) -> List<Sent> {
  date("2026-10-01").through(date("2026-12-31")).map(day => Sent { day, said: said_on(day) })
}

// ## Replies

pub data Member { name: Text, json: Text }

// How a service departs from the format.
pub data Quirks {
  renamed: Text? = none,           // a field that's sent under another name
  before: List<Member> = [],       // extra members at the top of a reply, before its own
  after: List<Member> = [],        // and after it
  in_readings: List<Member> = [],  // extra members in each reading
  sends_every_date: Bool = false,  // whichever were asked for
  body: Text? = none,              // in place of any reply
}

// This is written out, since a json.Writer won't repeat a name.
fn Quirks.object(self, members: [Member]) -> Text {
  written = members.map(member => {
    name = if @renamed == some(member.name) { "other" } else { member.name }
    "{json.quote(name)}: {member.json}"
  })

  "\{{written.join(", ")}\}"
}

fn Quirks.reading(self, sent: Sent) -> Text {
  amount = sent.said.mm.map(mm => copy "{mm}".without_trailing_zeros()) else "null"
  own: List<Member> = [
    Member { name: "date", json: json.quote("{sent.day}") },
    Member { name: "mm", json: amount },
    Member { name: "status", json: json.quote(sent.said.status) },
  ]
  @object(own + @in_readings)
}

// ## The services

pub shared type Services {
  pub readings: Map<Text, List<Sent>> = Map(),  // by a square's name or a gauge's id
  pub quirks: Map<Text, Quirks> = Map(),        // by "satellite" or "gauges"
  pub down: List<Text> = [],                    // "satellite", or a gauge's id
  pub asked: List<Text> = [],                   // each request's squares or gauge, and its dates
}

// Replaces a source's readings for one day.
pub fn Services.set_day(edit self, source: Str, day: Str, all_said: [Said]) {
  edit own = @readings.get_or_insert(source, [])
  own.retain(sent => sent.day != date(day))
  for said in all_said { own.push(Sent { day: date(day), said }) }
}

fn Services.readings_json(self, source: Str, dates: [Date], quirks: Quirks) -> Text {
  all = @readings.get(source) else return "[]"
  wanted = all.filter(sent => quirks.sends_every_date or dates.has(sent.day))
  json.raw_list(wanted.map(sent => quirks.reading(sent)))
}

pub Services is Peers {
  fn respond(edit self, request: PeerRequest) -> FakeResponse {
    [subject, first, last] = request.query.values() else return FakeResponse { status: 400 }
    @asked.push("{subject} {first} {last}")
    if @down.has(request.peer) or @down.has(subject) { return FakeResponse { status: 503 } }

    dates = date(first).through(date(last))
    quirks = @quirks.get(request.peer) else Quirks {}
    if quirks.body is some(body) { return FakeResponse { body } }

    own = match (request.peer[..], request.route.join(" "), request.query.keys().join(" ")) {
      ("satellite", "GET rainfall", "squares from to") => {
        squares =
          subject.split(',').map(name => Member { name, json: @readings_json(name, dates, quirks) })
        Member { name: "squares", json: quirks.object(squares) }
      }
      ("gauges", "GET readings", "gauge from to") => Member {
        name: "readings",
        json: @readings_json(subject, dates, quirks),
      }
      else => return FakeResponse { status: 404 }
    }

    FakeResponse { body: quirks.object(quirks.before + [own] + quirks.after) }
  }
}
