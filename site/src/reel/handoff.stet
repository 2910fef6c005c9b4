// The reel as it leaves the page: a list for people, and a cut list for whoever has the footage.
import csv
import ../cricket/commentary { headline, reference }
import ../cricket/game { Game }
import ../rules/rule { Rule }
import ./clip { Clip, clips_of }
import ./explain { picked_by }
import ./footage { Span }
import ./highlights { Highlights }
import ./times { clock, read_clock, read_timecode, timecode }

pub fn highlights_list(highlights: Highlights, edition: Str) -> Text {
  spec spans = highlights.spans
  spec lines = result.bytes.parts('\n')
  claim lines.size == 1 + spans.size
  claim lines[0].ends_with("({clock(highlights.length())})")

  // Each clip's line has the time at which those before it have played, and then its own story.
  claim every at in 0..spans.size {
    read_clock(lines[at + 1].cut(' ').0) == some(played_before(spans, at))
      and lines[at + 1].ends_with("  {story(highlights.game, clips_of(highlights)[at])}")
  }

  game = highlights.game
  heading = "{game.outcome()}: {edition.replace("\n", " ")} ({clock(highlights.length())})"
  written = [heading] + clips_of(highlights).map(clip => list_line(game, clip))
  prove every line in written { not line.has('\n') }
  prove written.join("\n").bytes.parts('\n') == written.map(line => line.bytes)
  written.join("\n")
}

fn list_line(game: Game, clip: Clip) -> Text {
  claim not result.has('\n') and result.ends_with("  {story(game, clip)}")
  claim if clip.offset >= 0 { read_clock(result.bytes.cut(' ').0) == some(clip.offset) }

  "{clock(clip.offset)}  {story(game, clip)}"
}

pub fn cut_list(highlights: Highlights, rules: [Rule]) -> Text {
  claim reads_back_as(result, [columns] + cut_rows(highlights, rules))

  // No rule's name can run as a formula in a spreadsheet.
  claim csv.is_formula_free(result)

  as_csv([columns] + cut_rows(highlights, rules))
}

pub data NamedReel { name: Text, highlights: Highlights }

// Every edition's cut list, one after another, with its name in a first column.
pub fn joint_cut_list(reels: [NamedReel], rules: [Rule]) -> Text {
  claim reads_back_as(result, [joint_columns] + joint_rows(reels, rules))

  // No edition's name can run as a formula either.
  claim csv.is_formula_free(result)

  as_csv([joint_columns] + joint_rows(reels, rules))
}

fn joint_rows(reels: [NamedReel], rules: [Rule]) -> List<List<Text>> {
  reels.flat_map(named => named_rows(named, rules))
}

fn named_rows(named: NamedReel, rules: [Rule]) -> List<List<Text>> {
  spec own = cut_rows(named.highlights, rules)
  claim result.size == own.size
  claim every at, row in result {
    row.size == 8 and row[0] == named.name and row[1..] == own[at]
  }

  cut_rows(named.highlights, rules).map(row => [named.name] + row)
}

fn as_csv(rows: [List<Text>]) -> Text {
  require rows.all(row => not row.is_empty())
  claim reads_back_as(result, rows) and csv.is_formula_free(result)

  var out = csv.Writer.for_people(',')
  for row in rows { out.write_row(row) }

  out.take_text()
}

// The text has a line of CSV for each of these rows, in order, and nothing else.
spec fn reads_back_as(text: [u8], rows: [List<Text>]) -> Bool {
  last = rows.last() else return text.is_empty()
  any end in 0..text.size {
    reads_back_as(text[..end], rows[..rows.size - 1])
      and csv.appends_row(text, text[..end], last, csv.Writer.for_people(','))
  }
}

const columns: List<Text> = [
  "clip", "reel_in", "source_in", "source_out", "seconds", "story", "picked_by",
]

const joint_columns: List<Text> = ["edition"] + columns

// A clip runs from its source_in up to, but not including, its source_out.
fn cut_rows(highlights: Highlights, rules: [Rule]) -> List<List<Text>> {
  spec spans = highlights.spans
  claim result.size == spans.size
  claim every at, row in result {
    row.size == 7
      and parsed_int(row[0]) == some(at + 1)
      and read_timecode(row[1]) == some(played_before(spans, at))
      and source_in(row) == spans[at].start
      and source_out(row) == spans[at].end
      and seconds(row) == spans[at].end - spans[at].start
  }

  // Whoever follows the rows gets match order, no second twice, and the reel's own length.
  claim every later in 0..result.size {
    every earlier in 0..later { source_out(result[earlier]) <= source_in(result[later]) }
  }

  // Only a clip that's held can end just where a later one starts.
  claim every later in 0..result.size {
    every earlier in 0..later {
      source_out(result[earlier]) < source_in(result[later])
        or spans[earlier].end > highlights.picked.footage.spans[earlier].end
    }
  }

  claim result.sum(seconds) == highlights.length() <= highlights.picked.limit

  clips_of(highlights).map(clip => cut_row(highlights.game, clip, rules))
}

fn cut_row(game: Game, clip: Clip, rules: [Rule]) -> List<Text> {
  [
    "{clip.number}",
    timecode(clip.offset),
    timecode(clip.span.start),
    timecode(clip.span.end),
    "{clip.span.length()}",
    story(game, clip),
    picked_by(clip.reasons, rules).join("; "),
  ]
}

// A cell that's missing or can't be read counts as -1, which no clip has.
spec fn source_in(row: [Text]) -> Int {
  if row.size > 2 { read_timecode(row[2]) else -1 } else { -1 }
}

spec fn source_out(row: [Text]) -> Int {
  if row.size > 3 { read_timecode(row[3]) else -1 } else { -1 }
}

spec fn seconds(row: [Text]) -> Int {
  if row.size > 4 { parsed_int(row[4]) else -1 } else { -1 }
}

spec fn played_before(spans: [Span], at: Int) -> Int { spans[..at].sum(span => span.length()) }

fn story(game: Game, clip: Clip) -> Text {
  claim not result.has('\n')

  clip.balls.map(at => "{reference(game.balls[at])} {headline(game, at)}").join("; ")
}
