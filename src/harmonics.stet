// The solid harmonics about z. In a space with no iron or current, any field is a sum of them.

import vectors { Vec3 }

pub type Degree = Int where 1 <= it <= 20, "must be a whole number from 1 to 20"
pub type Order = Int where 0 <= it <= 20, "must be a whole number from 0 to the degree"

// The terms rⁿ Pₙᵐ(cos θ) cos mφ and, for m above 0, the same with sin mφ, for n up to `degree` and
// m up to the lesser of n and `order`.
pub data Harmonics { degree: Degree, order: Order } where order <= degree

pub fn Harmonics.term_count(self) -> Size {
  var count = 0
  for n in 0..=@degree { count += 1 + 2 * min(n, @order) }
  count
}

// Each term's value, by m, then by n, and with the cosine before the sine. They're worked out as
// polynomials in x, y and z, since the center and the axis have no angles.
pub fn Harmonics.terms_at(self, position: Vec3<F64>) -> List<F64> {
  Vec3 { x, y, z } = position
  var terms = List<F64>()
  var cosine = 1.0, sine = 0.0  // The two terms whose n is m.
  for m in 0..=@order {
    var factor = 1.0, previous = 0.0  // What turns those into the terms for n, and for n - 1.
    for n in m..=@degree {
      terms.push(factor * cosine)
      if m > 0 { terms.push(factor * sine) }

      next = F64(2 * n + 1) * z * factor - F64(n + m) * position.length_squared() * previous
      (factor, previous) = (next / F64(n + 1 - m), factor)
    }

    odd = F64(2 * m + 1)
    (cosine, sine) = (odd * (x * cosine - y * sine), odd * (x * sine + y * cosine))
  }

  terms
}
