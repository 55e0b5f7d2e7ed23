// Who is playing, and what the page calls them.
import ./scorecard { Side }

pub type Mode = friends | solo

pub table Mode.name_of(self, side: Side) -> Str {
  :friends | :gold  => "Gold"
  :friends | :berry => "Berry"
  :solo    | _      => "You"
}

pub fn Mode.possessive_of(self, side: Side) -> Text {
  if @name_of(side) == "You" { "Your" } else { "{@name_of(side)}’s" }
}

pub fn Mode.sides(self) -> List<Side> {
  if self == :solo { [:gold] } else { [:gold, :berry] }
}
