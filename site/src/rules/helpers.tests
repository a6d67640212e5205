import ./island { Spot, spots }

// Finds a square by its name, such as "C4".
pub fn at(name: Str) -> Spot {
  spots.first_where(spot => spot.name() == name) else panic("there's no such square")
}
