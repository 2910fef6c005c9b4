// What one edition asks of its reel, beside the rules that all editions have.
import json { Json }
import ../rules/rule { Padding, longest_padding }

pub const share_step = 5
pub const whole_share = 100

// A percentage of the allowed length.
pub type Share = Int where share_step <= it <= whole_share and it % share_step == 0

// How an edition uses one rule.
pub data Setting { is_on: Bool = true, share: Share = whole_share }
pub Setting is Json

// `limit` is the allowed length, in seconds. The settings are by each rule's id, and a rule that
// has none gets the default.
pub data Terms {
  limit: Size,
  padding_limit: Padding = longest_padding,
  settings: Map<Int, Setting> = Map(),
}

pub fn Terms.setting(self, id: Int) -> Setting { @settings.get(id) else Setting {} }

// The seconds that a rule's picks may add before every rule has had its turn.
pub fn Terms.allowance(self, id: Int) -> Size {
  claim 100 * result <= @limit * @setting(id).share < 100 * (result + 1)

  @limit * @setting(id).share / 100
}
