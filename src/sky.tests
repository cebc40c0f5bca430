import ./samples { arcseconds_by_chord }

fn at(ra: RightAscension, dec: Declination) -> Position { Position { ra, dec } }

// Mizar and Alcor are 11.8 arcminutes apart.
expect at(200.98142, 54.92535).arcseconds_to(at(201.30641, 54.98796)).round() == 709.0
expect at(0, 30).arcseconds_to(at(180, -30)).round() == 180.0 * 3600.0

test "stars are near up to 150 arcseconds, which is inside the band that's searched" {
  expect at(10, 0).is_near(at(10, 0.041666666))
  expect not at(10, 0).is_near(at(10, 0.041666667))
  expect not at(10, 0).is_near(at(10, nearby_band))
}

test "stars are near across the zero of right ascension, and across a pole" {
  expect at(359.99, 0).is_near(at(0.01, 0))
  expect at(0, 89.99).is_near(at(180, 89.99))
  expect at(10, -60).is_near(at(10.08, -60)) and not at(10, 0).is_near(at(10.08, 0))
}

test "the distance is the same both ways" (a: Position, b: Position) {
  expect a.arcseconds_to(b) == b.arcseconds_to(a)
}

type Step = Degrees where -0.1 <= it <= 0.1

test "a short distance is that along the chord" (here: Position, east: Step, north: Step) {
  there = at((here.ra + east + 360) % 360, (here.dec + north).clamp(-90, 90))
  expect (here.arcseconds_to(there) - arcseconds_by_chord(here, there)).abs() < 1e-6
}

// The proof of the search for neighbors leaves this to a test.
test "stars whose declinations are over 150 arcseconds apart are never near" (
  here: Position,
  ra: RightAscension,
) {
  for north in [Degrees(0.041666667), -0.041666667, nearby_band, -nearby_band, 1, -1] {
    dec = Declination.of(here.dec + north) else continue
    expect not here.is_near(at(here.ra, dec)) and not here.is_near(at(ra, dec))
  }
}
