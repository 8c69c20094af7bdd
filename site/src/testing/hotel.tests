// A model to type in, and something to type in each kind of field.
import ../rules/design { Design }
import ../rules/models
import ../rules/ride { Ride }
import ../rules/run { Run, architects_tea }
import ../rules/workshop { Workshop }

// The Grand Hotel has every kind of piece. This is a copy that's been ridden on its own line.
pub fn ridden_hotel() -> Workshop {
  (hotel, design) = (models.all[7], Design.of(models.all[7]))
  run = Run.of(design.model(), Ride.down(design.model(), hotel.answer), architects_tea(hotel))
  var workshop = Workshop()
  number = workshop.add(:unsigned(design))
  workshop.record(number, hotel.answer, run)
  workshop
}

// A part of the hotel, one of its fields, and what to type there. The blank ones are refused.
pub const entries: List<(Text, Text, Text)> = [
  ("Roof", "Title", "Ritz"),
  ("Roof", "Title", " "),
  ("Roof", "Height, m", "47.5"),
  ("Terrace", "Height, m", "27.5"),
  ("Terrace", "Height, m", ""),
  ("Wall 1", "Left, m", "50"),
  ("Wall 1", "Width, m", "1"),
  ("Wall 2", "Base, m", "31.2"),
  ("Wall 3", "Height, m", "40"),
  ("Gap 1", "Left, m", "20"),
  ("Gap 1", "Width, m", ""),
  ("Door 1", "Across, m", "40"),
  ("Door 1", "Up, m", "20.1"),
  ("Door 2", "Radius, m", "5"),
  ("Door 2", "Speed, °/s", "30"),
  ("Door 2", "Speed, °/s", ""),
]
