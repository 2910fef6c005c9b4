// How a plan names a match, and a ball of one.
import json { Json }

pub const match_count = 999

// A match is known by the seed that it's invented from.
pub type Seed = Int where 1 <= it <= match_count

// A mark belongs to one ball of one match.
pub data MatchBall { seed: Seed, ball: Int }
pub MatchBall is Json
