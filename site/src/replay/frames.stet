// How many milliseconds each frame of the screen counts for.

// No screen is this slow. The page was frozen or the device asleep, and nobody saw that time pass.
const longest_frame = 1500

// Each frame's time is rounded, and not the gap, so that the errors can't add up.
pub fn time_between(last_frame: F64, frame: F64) -> Int {
  gap = (frame.round() - last_frame.round()).to_int() else panic("a frame's time is a number")
  if 0 <= gap <= longest_frame { gap } else { 0 }
}
