import math { pi, tau }
import vectors { vec3 }

expect Harmonics { degree: 12, order: 5 }.term_count() == 113
expect Harmonics { degree: 20, order: 20 }.term_count() == 441

test "the first terms are 1, z, x and y" {
  expect Harmonics { degree: 1, order: 1 }.terms_at(vec3(2.0, 3.0, 5.0)) == [1.0, 5.0, 2.0, 3.0]
}

test "there's a value for each term, and at the center only the first isn't 0" {
  for degree in 1..=20 {
    for order in 0..=degree {
      harmonics = Harmonics { degree, order }
      expect harmonics.terms_at(Vec3.zero()) == [1.0] + List.filled(harmonics.term_count() - 1, 0.0)
    }
  }
}

fn factorial(n: Int) -> F64 {
  if n == 0 { 1.0 } else { F64(n) * factorial(n - 1) }
}

// Pₙᵐ(cos θ), from Rodrigues' formula and not by a recurrence.
fn legendre(n: Int, m: Int, polar: F64) -> F64 {
  var sum = 0.0
  for k in 0..=(n - m) / 2 {
    power = n - m - 2 * k
    divisor = factorial(k) * factorial(n - k) * factorial(power)
    sum += (-1.0).powi(k) * factorial(2 * n - 2 * k) / divisor * polar.cos().powi(power)
  }

  polar.sin().powi(m) * sum / 2.0.powi(n)
}

test "each term agrees with its definition in angles" (degree: Degree, order: Order, at: [u8; 3]) {
  (r, polar, angle) = (F64(at[0]) / 255.0, pi * F64(at[1]) / 255.0, tau * F64(at[2]) / 255.0)
  position = vec3(polar.sin() * angle.cos(), polar.sin() * angle.sin(), polar.cos()).scale(r)
  var terms = Harmonics { degree, order: min(order, degree) }.terms_at(position).reversed()
  for m in 0..=min(order, degree) {
    for n in m..=degree {
      size = r.powi(n) * legendre(n, m, polar)
      tolerance = 1e-7 * r.powi(n) * (factorial(n + m) / factorial(n - m)).sqrt()
      for wave in [(F64(m) * angle).cos(), (F64(m) * angle).sin()].first_items(m + 1) {
        expect terms.pop() is some(term) and term.is_near(size * wave, tolerance)
      }
    }
  }

  expect terms.is_empty()
}
