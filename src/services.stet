// What the satellite and gauge services have in common.
import json { Json }
import time { Date }
import web
import ./rain { Millionths, Mm }
import ./readings { Answer, Reading, Status }
import ./spans { Span }

pub const calls_at_once = 4

// Every call only reads, so it's safe to repeat after any error of the server's.
pub fn client(url: Url) -> web.Client {
  retry = web.Retry { max_attempts: 3, first_delay: 1s, statuses: [429, 500, 502, 503, 504] }
  web.Client { site: web.site(url), timeout: 30s, retry }
}

// A null `mm` is some(none). One that's left out may be under another name, so it isn't a gap.
pub data SentReading { date: Date, status: Status, mm: F64?? } where mm is not none, "has no mm"

pub SentReading is Json

// An impossible amount, such as the -9999 that often marks a gap, is no data. Rounding down keeps a
// day that's just under the lender's threshold dry.
fn usable_mm(sent: F64?) -> Mm? { Mm.of(try Millionths.from_float(try sent, :floor)) }

pub fn answer(asked: Span, sent: [SentReading]) -> Answer {
  history = readings.settle(sent.map(one => Reading {
    date: one.date,
    status: one.status,
    mm: usable_mm(one.mm else panic("a reading has an mm")),
  }))

  Answer { asked, history }
}

test usable_mm {
  0.0        => 0
  0.3        => 0.3
  0.9999     => 0.9999
  0.9999999  => 0.999999
  none       => none
  -0.001     => none
  -9999.0    => none
  9999.0     => none
  9.96921e36 => none
}

test "an amount in hundredths is kept exactly, though its float may be just under it" {
  for units in 0..=200_000 {
    expect usable_mm(F64(units) / 100.0)?.units == units * 10_000
  }

  expect usable_mm(2000.01) is none
}
