// The clubs that a town can begin with.

// A club's nickname is a head and a tail, so that two of them can be spliced into a third. Its
// pursuit goes into formal names, and its virtue into mottoes.
pub table Founder | head: Str | tail: Str  | pursuit: Str    | virtue: Str  | night: Str        | title: Str {
  bowlers         | "Lawn"    | "Bowlers"  | "Bowling"       | "Bias"       | "Mondays"         | "Skip"
  beekeepers      | "Bee"     | "Keepers"  | "Beekeeping"    | "Industry"   | "Tuesdays"        | "Hivemaster"
  ringers         | "Bell"    | "Ringers"  | "Bell-Ringing"  | "Clamour"    | "Wednesdays"      | "Captain"
  anglers         | "Carp"    | "Anglers"  | "Angling"       | "Patience"   | "wet Saturdays"   | "Bailiff"
  dancers         | "Morris"  | "Dancers"  | "Morris"        | "Merriment"  | "Thursdays"       | "Squire"
  players         | "Panto"   | "Players"  | "Dramatic"      | "Applause"   | "Fridays"         | "Impresario"
  swimmers        | "Pond"    | "Swimmers" | "Swimming"      | "Gooseflesh" | "frosty Sundays"  | "Commodore"
  growers         | "Marrow"  | "Growers"  | "Horticultural" | "Compost"    | "dry Saturdays"   | "Overseer"
  gazers          | "Star"    | "Gazers"   | "Astronomical"  | "Darkness"   | "moonless nights" | "Luminary"
  bandsmen        | "Brass"   | "Blowers"  | "Musical"       | "Volume"     | "market days"     | "Maestro"
  masters         | "Chess"   | "Masters"  | "Chess"         | "Foresight"  | "half-days"       | "Arbiter"
  fanciers        | "Pigeon"  | "Fanciers" | "Homing"        | "Instinct"   | "pay days"        | "Marshal"
}

pub fn Founder.label(self) -> Text { "{@head} {@tail}" }
