// The physics of one shim plate. The main field saturates the iron along the bore, so a plate is a
// point dipole of fixed strength that points along z, whatever other plates are near it.

import math { pi }
import vectors { Vec3 }

const vacuum_permeability = 4e-7 * pi  // T m/A
const iron_density = 7.87e-6           // kg per cubic mm

pub type Positive = F64 where it > 0.0 and it.is_finite(), "must be a number above 0"

pub data Plate {
  volume: Positive,      // cubic mm
  saturation: Positive,  // tesla
}

pub fn Plate.kilograms(self) -> F64 { @volume * iron_density }

// The change in the field's strength, in tesla, at `offset` mm from the plate. Only the part along
// z counts, since a small field across a large one leaves its strength all but unchanged.
pub fn Plate.field_at(self, offset: Vec3<F64>) -> F64 {
  distance = offset.length()
  cosine = offset.z / distance
  @saturation * @volume * (3.0 * cosine * cosine - 1.0) / (4.0 * pi * distance.powi(3))
}

// The force toward +z, in newtons, where the field's strength rises with z by `gradient` T/m.
pub fn Plate.pull(self, gradient: F64) -> F64 {
  moment = @saturation * @volume * 1e-9 / vacuum_permeability
  moment * gradient
}
