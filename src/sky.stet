// Positions on the sky.
import json { Json }

pub type Degrees = Decimal(9)
pub type RightAscension = Degrees where 0 <= it < 360
pub type Declination = Degrees where -90 <= it <= 90

pub data Position { ra: RightAscension, dec: Declination }
pub Position is Json
