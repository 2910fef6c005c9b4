// What one edition asks of its reel, beside the rules that all editions have.
import ../rules/rule { Padding, longest_padding }

// `limit` is the allowed length, in seconds.
pub data Terms { limit: Size, padding_limit: Padding = longest_padding }
