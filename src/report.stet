// The list that field officers get.
import printf
import time { Date }
import ./definitions { Gauges }
import ./evidence { Evidence, Fetched }
import ./findings { Finding }
import ./plots { Plot }
import ./verdicts { Verdict }

pub data Entry { plot: Plot, finding: Finding }

pub type Report {
  pub readonly entries: List<Entry>,
  fetched: Fetched,
  gauges: Gauges?,
  through: Date,
}

pub fn Report.new(
  take plots: List<Plot>,
  take fetched: Fetched,
  take gauges: Gauges?,
  through: Date,
) -> Report {
  var entries = List<Entry>()
  for plot in take plots {
    finding = findings.assess(plot.season, fetched.evidence(plot, gauges, through))
    entries.push(Entry { plot, finding })
  }

  entries.sort_by_int(entry => Int(entry.finding.verdict))
  Report { entries, fetched, gauges, through }
}

// This is worked out again when it's needed, since every plot's days would fill the memory.
pub fn Report.evidence(self, plot: Plot) -> Evidence { @fetched.evidence(plot, @gauges, @through) }

fn Entry.line(self) -> Text {
  caveat = if @finding.rests_on_preliminary { " (on preliminary readings)" } else { "" }
  printf.replace_control_chars("{@plot.id} ({@plot.crop}): {@finding.reason}{caveat}")
}

pub fn Report.summary(self) -> Text {
  var text = "Rainfall through {@through}\n"
  for verdict in Verdict.all {
    text.add("\n{@entries.count(entry => entry.finding.verdict == verdict)} {verdict.name}\n")
    for entry in @entries {
      if entry.finding.verdict == verdict { text.add("  {entry.line()}\n") }
    }
  }

  text
}

// Counts the plots that lack a day because a request failed.
pub fn Report.count_not_fetched(self) -> Size {
  @entries.count(entry => entry.finding.counts.not_fetched > 0)
}
