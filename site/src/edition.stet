// One of the reels that a plan makes, and all that's its own.
import json { Json }
import unicode
import ./match_ball { MatchBall }
import ./reel/terms { Setting, Terms }
import ./rules/rule { Padding, longest_padding }

pub const shortest_reel = 30
pub const longest_reel = 1200

pub type Limit = Int where shortest_reel <= it <= longest_reel
pub type Name = Text where not unicode.trim(it).is_empty()

// The settings are by each rule's id, and a rule that has none is on, at 100%.
pub data Edition {
  name: Name,
  limit: Limit = 360,
  fills_slot: Bool = false,
  padding_limit: Padding = longest_padding,
  settings: Map<Int, Setting> = Map(),
  pins: Set<MatchBall> = Set(),
}

pub Edition is Json

pub const first_name: Name = "Highlights"

pub fn Edition.terms(self) -> Terms {
  Terms { limit: @limit, padding_limit: @padding_limit, settings: @settings }
}

// Case and outer spaces make no difference.
pub fn Edition.is_named(self, name: Str) -> Bool {
  unicode.name_key(@name) == unicode.name_key(name)
}
