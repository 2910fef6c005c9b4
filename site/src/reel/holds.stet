// Holds a reel's clips longer, to use up its spare seconds.
import ../cricket/game { Game }
import ./footage { Footage, Span, longest_recording }

pub fn hold_clips(footage: Footage, game: Game, spare: Size) -> List<Span> {
  clips = footage.clips
  holds = deal(spare, List.filled_by(clips.size, at => room_after(footage, at, game)))
  List.filled_by(clips.size, at => Span { ..clips[at], end: clips[at].end + holds[at] })
}

// A clip stops at the next clip, whose seconds it would repeat, and at the next ball, which may be
// one that was cut or left out.
fn room_after(footage: Footage, at: Size, game: Game) -> Size {
  require at < footage.clips.size

  end = footage.clips[at].end
  next_clip = footage.clips.get(at + 1)?.start else longest_recording
  next_ball = game.balls.first_where(ball => ball.action.start >= end)?.action.start
  min(next_clip, next_ball else longest_recording) - end
}

// Deals one second at a time, from the last clip back to the first and round again. A clip takes no
// more than its room, and its turns then go to the others.
fn deal(spare: Size, rooms: [Size]) -> List<Size> {
  claim result.size == rooms.size and every at, hold in result { hold <= rooms[at] }
  claim result.sum() == spare or (result.sum() < spare and result == rooms)

  // A clip that has room left is behind no earlier clip, and at most a second behind a later one.
  claim every at, hold in result {
    every other in 0..result.size { hold == rooms[at] or result[other] <= hold + Int(other > at) }
  }

  var holds = List.filled(rooms.size, Size(0)), left = spare
  while left > 0 and holds != rooms {
    for at in reverse 0..rooms.size {
      if left > 0 and holds[at] < rooms[at] {
        holds[at] += 1
        left -= 1
      }
    }
  }

  holds
}
