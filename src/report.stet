// What the operator is told after a run.
import unicode
import ./exchange { BandOutcome, Outcome, ReaderOutcome }
import ./feeds { Feed, Tally }
import ./ledger { Ledger }
import ./plan { Plan }

// Dropouts and refused rows are part of normal observing, so they don't count against a run.
pub fn is_success(outcome: Outcome) -> Bool {
  // A run is a success just when no last reader failed, no stream was broken, and every band stayed
  // to the end, read every frame, exited with 0 and had no leftovers killed.
  spec has_failed_reader = any reader in outcome.readers {
    reader.status != :exited(0) and reader.status != :stopped
  }

  spec has_broken_stream = any feed in outcome.aligner.feeds { feed.state is :broken(_) }
  spec has_failed_band = any band in outcome.bands {
    band.status != :exited(0)
      or band.frames_read != outcome.aligner.ledger.frames_sent
      or band.has_left_early
      or band.were_leftovers_killed
  }

  claim result == not (has_failed_reader or has_broken_stream or has_failed_band)

  // So a run in which an accepted row wasn't given to some band is never a success.
  claim if result {
    every band in outcome.bands {
      every antenna, feed in outcome.aligner.feeds {
        band.given.flat_map(frame => frame.rows_of(antenna)) == feed.accepted_rows
      }
    }
  }

  outcome.readers.all(reader => reader.status is :exited(0) | :stopped)
    and not outcome.aligner.feeds.any(feed => feed.state is :broken(_))
    and outcome.bands.all(band => band.status is :exited(0) and unread_frames(outcome, band) == 0)
    and not outcome.bands.any(band => band.has_left_early or band.were_leftovers_killed)
}

pub fn write<E>(plan: Plan, outcome: Outcome, add: fn([u8]) fails E) {
  count = outcome.aligner.ledger.frames_sent
  frames = if count == 1 { "1 frame" } else { "{count} frames" }
  add(match outcome.aligner.ledger.observed {
    some(span) => "{frames}, with data from tick {span.first} to {span.end - 1}\n"
    none => "no samples were accepted\n"
  })

  add("\n{antenna_table(plan, outcome)}\n{band_table(plan, outcome)}\n")
  write_pairs(plan, outcome, add)
}

fn unread_frames(outcome: Outcome, band: BandOutcome) -> Int {
  outcome.aligner.ledger.frames_sent - band.frames_read
}

fn antenna_table(plan: Plan, outcome: Outcome) -> Text {
  var rows: List<List<Text>> = [
    ["antenna", "accepted", "missing", "early", "late", "repeated", "reader"],
  ]
  for index, feed in outcome.aligner.feeds {
    ending = reader_ending(feed, outcome.readers[index])
    rows.push([plan.antennas[index].name] + antenna_counts(outcome, index) + [ending])
  }

  unicode.format_table(rows, [:left, :right, :right, :right, :right, :right])
}

fn antenna_counts(outcome: Outcome, antenna: Size) -> List<Text> {
  require antenna < outcome.aligner.feeds.size

  // `accepted` is the rows that are in the frames, and `missing` the observed ticks that have none.
  spec sent = outcome.aligner.ledger
  claim result[0] == "{sent.rows_of(antenna).size}" and result[1] == "{sent.missing(antenna)}"

  Tally { accepted, early, late, repeated } = outcome.aligner.feeds[antenna].tally
  missing = outcome.aligner.ledger.observed_ticks() - accepted
  proof ledger.rows_and_missing_add_up(outcome.aligner.ledger, antenna)
  ["{accepted}", "{missing}", "{early}", "{late}", "{repeated}"]
}

fn reader_ending(feed: Feed, reader: ReaderOutcome) -> Text {
  ReaderOutcome { status, restarts } = reader
  ending = match feed.state {
    :broken(problem) => "{problem.message}, and {status}"
    :finished => "reached the end, and {status}"
    :open | :draining | :cut_off | :ended => "{status}"
  }

  match restarts {
    0 => ending
    1 => "{ending}, after 1 restart"
    else => "{ending}, after {restarts} restarts"
  }
}

fn band_table(plan: Plan, outcome: Outcome) -> Text {
  var rows: List<List<Text>> = [["band", "channels", "frames read", "saved", "lost", "analysis"]]
  for index, channels in plan.band_channels() {
    band = outcome.bands[index]
    rows.push([
      plan.bands[index].name,
      "{channels.first}-{channels.end - 1}",
      "{band.frames_read}",
      "{band.frames_saved}",
      "{unread_frames(outcome, band) - band.frames_saved}",
      band_ending(band),
    ])
  }

  if outcome.has_spools {
    return unicode.format_table(rows, [:left, :right, :right, :right, :right])
  }

  // Without spools, there's no column `saved`.
  for edit row in rows { _ = row.remove(3) }
  unicode.format_table(rows, [:left, :right, :right, :right])
}

fn band_ending(band: BandOutcome) -> Text {
  early = if band.has_left_early { " before its input ended" } else { "" }
  leftovers = if band.were_leftovers_killed { ", and its leftovers were killed" } else { "" }
  "{band.status}{early}{leftovers}"
}

// This table grows with the square of the antennas, so it's written a line at a time.
fn write_pairs<E>(plan: Plan, outcome: Outcome, add: fn([u8]) fails E) {
  total = outcome.aligner.ledger.observed_ticks()
  var widths = Widths { name: "with".size, ticks: max("{total}".size, "ticks".size) }
  for antenna in plan.antennas { widths.name = max(widths.name, antenna.name.size) }

  add(widths.line("pair", "with", "ticks", "coverage"))
  for a, first in plan.antennas {
    for b in a + 1..plan.antennas.size {
      (ticks, coverage) = pair_counts(outcome.aligner.ledger, a, b)
      add(widths.line(first.name, plan.antennas[b].name, ticks, coverage))
    }
  }
}

fn pair_counts(sent: Ledger, a: Size, b: Size) -> (Text, Text) {
  require a < sent.coverage.antennas(), b < sent.coverage.antennas()
  claim result.0 == "{sent.shared(a, b)}"
  claim if sent.observed is not none {
    is_percent(result.1, sent.shared(a, b), sent.observed_ticks())
      and (result.1 == "100.0%") == (sent.missing(a) == 0 and sent.missing(b) == 0)
  }

  proof ledger.full_coverage_misses_nothing(sent, a, b)
  shared = sent.coverage.ticks(a, b)
  ("{shared}", percent(shared, sent.observed_ticks()))
}

data Widths { name: Size, ticks: Size }

fn Widths.line(self, first: Str, second: Str, ticks: Str, coverage: Str) -> Text {
  names = "{first.pad_end(@name)}  {second.pad_end(@name)}"
  "{names}  {ticks.pad_start(@ticks)}  {coverage.pad_start("coverage".size)}\n"
}

// Whether the text shows the most tenths of a percent that don't overstate the part.
spec fn is_percent(text: Str, part: Int, whole: Int) -> Bool {
  any tenths in 0..=1000 {
    tenths * whole <= 1000 * part < (tenths + 1) * whole and text == "{tenths / 10}.{tenths % 10}%"
  }
}

// Rounds down, so that 100.0% means that nothing is missing.
fn percent(part: Int, whole: Int) -> Text {
  proved require 0 <= part <= whole
  claim if whole > 0 { is_percent(result, part, whole) }
  claim if whole > 0 { (result == "100.0%") == (part == whole) }

  if whole == 0 { return "-" }
  tenths = Int(i128(part) * 1000 / whole)
  "{tenths / 10}.{tenths % 10}%"
}

expect percent(99_999, 100_000) == "99.9%" and percent(1 << 62, 1 << 62) == "100.0%"
