// Positions on the sky.
import json { Json }

pub type Degrees = Decimal(9)
pub type RightAscension = Degrees where 0 <= it < 360
pub type Declination = Degrees where -90 <= it <= 90

pub data Position { ra: RightAscension, dec: Declination }
pub Position is Json

const nearby_arcseconds = 150.0

// A nearby star's declination is within this, which is that distance rounded up.
pub const nearby_band: Degrees = 0.042

pub fn Position.is_near(self, other: Position) -> Bool {
  @arcseconds_to(other) <= nearby_arcseconds
}

// This is the haversine formula, which stays accurate at small angles and near the poles.
pub fn Position.arcseconds_to(self, other: Position) -> F64 {
  narrowing = radians(@dec).cos() * radians(other.dec).cos()
  total = haversine(@dec - other.dec) + narrowing * haversine(@ra - other.ra)

  // Rounding can take the total just past 1 for opposite points.
  (2.0 * min(total, 1.0).sqrt().asin()).to_degrees() * 3600.0
}

fn haversine(angle: Degrees) -> F64 { (radians(angle) / 2.0).sin().powi(2) }

fn radians(angle: Degrees) -> F64 { (F64(angle.units) / 1e9).to_radians() }
