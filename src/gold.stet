// The weight of the metal: a flat plate in the shape of the outline, less a seat for each stone.
import math { pi }
import ./layout { Layout, Place }
import ./outline { Outline }
import ./stock { Mm, microns }

// The densities are typical of yellow gold, in grams for each cubic centimeter.
pub table Alloy | karats: Int | density: F64 {
  gold_14k      | 14          | 13.1
  gold_18k      | 18          | 15.6
  gold_22k      | 22          | 17.8
}

pub type Thickness = Mm where 0.3 <= it <= 10

pub data Plate { alloy: Alloy = :gold_18k, thickness: Thickness = 1.2 }

// The area is in square millimeters, and the weights are in grams.
pub data Estimate { area: F64, blank: F64, seats: F64, net: F64, fine_gold: F64 }

// A seat is a cone cut through the plate, as wide as its stone at the front and half as wide at the
// back. That removes this share of a straight hole.
const seat_share = 7.0 / 12.0

// With seats for just the stones that are set.
pub fn estimate(layout: Layout, plate: Plate) -> Estimate {
  with_seats(layout.outline, layout.stones.map(stone => stone.place()), plate)
}

pub fn with_seats(outline: Outline, places: [Place], plate: Plate) -> Estimate {
  area = F64(outline.area()) / 1e6
  stone_area = pi * F64(places.sum(place => place.radius * place.radius)) / 1e6
  grams_per_square_mm = F64(microns(plate.thickness)) / 1e3 * plate.alloy.density / 1e3

  blank = area * grams_per_square_mm
  seats = stone_area * seat_share * grams_per_square_mm
  net = blank - seats
  Estimate { area, blank, seats, net, fine_gold: net * F64(plate.alloy.karats) / 24.0 }
}
