// The reel as it leaves the page: a list for people, and a cut list for whoever has the footage.
import csv
import ../cricket/commentary { headline, reference }
import ../cricket/game { Game }
import ../rules/rule { Rule }
import ./explain { clock, picked_by, timecode }
import ./highlights { Clip }

pub fn highlights_list(game: Game, clips: [Clip]) -> Text {
  length = clips.sum(clip => clip.span.length())
  lines = clips.map(clip => "{clock(clip.offset)}  {story(game, clip)}")
  "{game.outcome()}: highlights ({clock(length)})\n{lines.join("\n")}"
}

// A clip runs from its source_in up to, but not including, its source_out.
pub fn cut_list(game: Game, clips: [Clip], rules: [Rule]) -> Text {
  var out = csv.Writer.for_people(',')
  out.write_row(["clip", "reel_in", "source_in", "source_out", "seconds", "story", "picked_by"])
  for clip in clips {
    out.write_row([
      "{clip.number}",
      timecode(clip.offset),
      timecode(clip.span.start),
      timecode(clip.span.end),
      "{clip.span.length()}",
      story(game, clip),
      picked_by(clip.reasons, rules).join("; "),
    ])
  }

  out.take_text()
}

fn story(game: Game, clip: Clip) -> Text {
  clip.balls.map(at => "{reference(game.balls[at])} {headline(game, at)}").join("; ")
}
