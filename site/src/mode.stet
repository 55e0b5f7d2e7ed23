// Who is playing, and what the page calls them.
import json { Json }
import ./rules/scorecard { Side }

pub table Mode | title: Str      | blurb: Str {
  rival        | "Against Robin" | "Take turns with the computer, three snakes each."
  friends      | "Two players"   | "Take turns with a friend on this screen."
  solo         | "Solo"          | "All six snakes are yours, to spoil or to spare."
}

pub Mode is Json

pub table Mode.name_of(self, side: Side) -> Str {
  :friends | :gold  => "Gold"
  :friends | :berry => "Berry"
  :rival   | :berry => "Robin"
  _        | _      => "You"
}

pub fn Mode.possessive_of(self, side: Side) -> Text {
  if @name_of(side) == "You" { "Your" } else { "{@name_of(side)}’s" }
}

pub fn Mode.sides(self) -> List<Side> {
  if self == :solo { [:gold] } else { [:gold, :berry] }
}
