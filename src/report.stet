// The list that field officers get.
import printf
import time { Date }
import ./definitions { Gauges }
import ./evidence { Evidence, evidence_from }
import ./fetched { Fetched }
import ./findings { Finding }
import ./plots { Plot }
import ./spans { Span }
import ./verdicts { Verdict }
import ./warnings { Warning }

pub data Entry { plot: Plot, finding: Finding }

pub type Report {
  pub readonly entries: List<Entry>,
  fetched: Fetched,
  gauges: Gauges?,
  through: Date,
}
  // Each plot has its own finding, from its own evidence.
  claim every entry in @entries {
    entry.finding
      == findings.assess(entry.plot.season, evidence_from(@fetched, entry.plot, @gauges, @through))
  }

  // Affected plots come first, and unaffected ones last.
  claim @entries.sorted((a, b) => Int(a.finding.verdict) < Int(b.finding.verdict))

pub fn Report.new(
  take plots: List<Plot>,
  take fetched: Fetched,
  take gauges: Gauges?,
  through: Date,
) -> Report {
  // No plot is dropped, repeated or altered.
  claim is_permutation(result.entries.map(entry => entry.plot), old plots)
  claim identical(result.fetched, old fetched)
    and identical(result.gauges, old gauges)
    and result.through == through

  var entries = List<Entry>()
  for plot in take plots {
    finding = findings.assess(plot.season, evidence_from(fetched, plot, gauges, through))
    entries.push(Entry { plot, finding })
  }

  entries.sort_by_int(entry => Int(entry.finding.verdict))
  Report { entries, fetched, gauges, through }
}

// This is worked out again when it's needed, since every plot's days would fill the memory.
pub fn Report.evidence(self, plot: Plot) -> Evidence {
  claim identical(result, evidence_from(@fetched, plot, @gauges, @through))

  evidence_from(@fetched, plot, @gauges, @through)
}

pub type WarnDays = Int where 1 <= it <= 30

// The warnings for the days `ahead`, most urgent first.
pub data Warnings { ahead: Span, listed: List<Warning> }

fn Report.warning(self, entry: Entry, ahead: Span) -> Warning? {
  spec own_evidence = evidence_from(@fetched, entry.plot, @gauges, @through)
  claim result == warnings.warning(entry.plot, entry.finding, own_evidence, ahead)

  warnings.warning(entry.plot, entry.finding, @evidence(entry.plot), ahead)
}

pub fn Report.warnings(self, days: WarnDays) -> Warnings {
  // It has each plot's warning, from its own finding and evidence, and no others.
  spec window = spans.after(@through, days)
  claim result.ahead == window
  claim every entry in @entries {
    if @warning(entry, window) is some(own) { result.listed.has(own) }
  }

  claim every own in result.listed {
    any entry in @entries { @warning(entry, window) == some(own) }
  }

  ahead = spans.after(@through, days)
  var listed = @entries.filter_map(entry => @warning(entry, ahead))
  listed.sort_by(warning => warning.rank())
  Warnings { ahead, listed }
}

fn plot_line(id: Str, crop: Str, words: Str, rests_on_preliminary: Bool) -> Text {
  caveat = if rests_on_preliminary { " (on preliminary readings)" } else { "" }
  "  {printf.replace_control_chars("{id} ({crop}): {words}{caveat}")}\n"
}

fn Entry.line(self) -> Text {
  plot_line(@plot.id, @plot.crop, @finding.reason, @finding.rests_on_preliminary)
}

fn warning_line(warning: Warning) -> Text {
  var parts = List<Text>()
  if warning.possible_before_due() is some(possible) {
    parts.push("may complete a dry spell in {possible.stages_text()} on {possible.date}")
  }

  if warning.due is some(due) {
    parts.push("affected on {due.date} if no rain falls: {due.reason}")
  }

  plot_line(warning.id, warning.crop, parts.join("; "), warning.rests_on_preliminary())
}

fn warnings_section(warned: Warnings?) -> Text {
  claim if warned is none { result.is_empty() }

  Warnings { ahead, listed } = warned else return ""
  noun = if listed.size == 1 { "warning" } else { "warnings" }
  var text = "\n{listed.size} {noun} through {ahead.last}\n"
  for warning in listed { text.add(warning_line(warning)) }
  text
}

fn Report.section(self, verdict: Verdict) -> Text {
  // It has one line for each plot with this verdict, and no others.
  spec listed = @entries.filter(entry => entry.finding.verdict == verdict)
  claim result.bytes
    == "\n{listed.size} {verdict.name}\n".bytes + listed.flat_map(entry => entry.line().bytes)

  var text = "\n{@entries.count(entry => entry.finding.verdict == verdict)} {verdict.name}\n"
  for entry in @entries {
    if entry.finding.verdict == verdict { text.add(entry.line()) }
  }

  text
}

pub fn Report.summary(self, warned: Warnings?) -> Text {
  claim result
    == "Rainfall through {@through}\n{@section(:affected)}{warnings_section(warned)}{@section(:uncertain)}{@section(:unaffected)}"

  var text = "Rainfall through {@through}\n"
  text.add(@section(:affected))
  text.add(warnings_section(warned))
  text.add(@section(:uncertain))
  text.add(@section(:unaffected))
  text
}

// Counts the plots that lack a day because a request failed.
pub fn Report.count_not_fetched(self) -> Size {
  @entries.count(entry => entry.finding.counts.not_fetched > 0)
}
