// Two invented sides. They meet in every match, so a rule about a player carries over.
import json { Json }

pub table Team | label: Str        | short: Str {
  mariners     | "Konkan Mariners" | "KOM"
  falcons      | "Deccan Falcons"  | "DEF"
}

pub Team is Json

// Each side is in batting order. `power` is how readily a player clears the rope, out of ten.
pub table Player | first_name: Str | surname: Str | team: Team | power: Int | spins: Bool {
  naik           | "Advait"        | "Naik"       | :mariners  | 7          | false
  dsouza         | "Rohan"         | "D'Souza"    | :mariners  | 8          | false
  sawant         | "Kabir"         | "Sawant"     | :mariners  | 7          | false
  prabhu         | "Ishaan"        | "Prabhu"     | :mariners  | 9          | false
  khatri         | "Zubin"         | "Khatri"     | :mariners  | 8          | false
  shenoy         | "Nihal"         | "Shenoy"     | :mariners  | 7          | false
  kamat          | "Tejas"         | "Kamat"      | :mariners  | 6          | false
  ansari         | "Faiz"          | "Ansari"     | :mariners  | 4          | true
  gaonkar        | "Omkar"         | "Gaonkar"    | :mariners  | 3          | true
  lobo           | "Neil"          | "Lobo"       | :mariners  | 2          | false
  bhoir          | "Yash"          | "Bhoir"      | :mariners  | 1          | false
  varma          | "Aarav"         | "Varma"      | :falcons   | 8          | false
  qadri          | "Sameer"        | "Qadri"      | :falcons   | 7          | false
  murthy         | "Vihaan"        | "Murthy"     | :falcons   | 7          | false
  bedi           | "Gurnoor"       | "Bedi"       | :falcons   | 9          | false
  goud           | "Pranay"        | "Goud"       | :falcons   | 8          | false
  thomas         | "Joel"          | "Thomas"     | :falcons   | 7          | false
  raju           | "Charan"        | "Raju"       | :falcons   | 6          | false
  hegde          | "Manav"         | "Hegde"      | :falcons   | 4          | true
  baig           | "Imran"         | "Baig"       | :falcons   | 3          | true
  sastry         | "Dhruv"         | "Sastry"     | :falcons   | 2          | false
  lakra          | "Birsa"         | "Lakra"      | :falcons   | 1          | false
}

pub Player is Json

pub fn Player.full_name(self) -> Text { "{@first_name} {@surname}" }

pub fn Team.players(self) -> List<Player> { Player.all.filter(player => player.team == self) }

pub fn Team.opponent(self) -> Team {
  if self == :mariners { :falcons } else { :mariners }
}
