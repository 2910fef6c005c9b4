// Holds a reel's clips longer, to use up its spare seconds.

// Deals one second at a time, from the last clip back to the first and round again. A clip takes no
// more than its room, and its turns then go to the others.
fn deal(spare: Size, rooms: [Size]) -> List<Size> {
  claim result.size == rooms.size and every at, hold in result { hold <= rooms[at] }
  claim result.sum() == spare or (result.sum() < spare and result == rooms)

  // A clip that has room left is behind no earlier clip, and at most a second behind a later one.
  claim every at, hold in result {
    every other in 0..result.size { hold == rooms[at] or result[other] <= hold + Int(other > at) }
  }

  var holds = List.filled(rooms.size, Size(0)), left = spare
  while left > 0 and holds != rooms {
    for at in reverse 0..rooms.size {
      if left > 0 and holds[at] < rooms[at] {
        holds[at] += 1
        left -= 1
      }
    }
  }

  holds
}
