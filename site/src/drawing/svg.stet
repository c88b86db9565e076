// Numbers and shapes as SVG's attributes take them.
import ../rules/geometry { Place }

pub fn pair(place: Place) -> Text { "{place.x.round_to(1)},{place.y.round_to(1)}" }

pub fn points(places: [Place]) -> Text { places.map(pair).join(" ") }
