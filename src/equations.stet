// Corrects guesses at some numbers, none of them negative, by noisy linear equations.
//
// This is Hildreth's method. It meets one equation at a time, by the smallest change that does so,
// and tends to the least-squares answer. What the equations don't settle is left as it was guessed.

// An unknown with more variance takes more of each correction.
pub data Unknown { value: F64, variance: F64 }

pub data Term { unknown: Size, factor: F64 }

// The terms add up to the total, give or take the noise, which has to be positive.
pub data Equation { terms: List<Term>, total: F64, noise: F64 }

const max_passes = 25

// The passes stop once no equation is out by more than this part of its noise.
const precision = 0.1

pub spec fn terms_fit(terms: [Term], unknown_count: Int) -> Bool {
  every term in terms { term.unknown < unknown_count }
}

pub fn solve(take unknowns: List<Unknown>, equations: [Equation]) -> List<F64> {
  proved require every equation in equations { terms_fit(equation.terms, unknowns.size) }
  claim result.size == old unknowns.size

  // The part of each total that's put down to noise.
  var errors = List.filled(equations.size, 0.0)
  for _ in 0..max_passes {
    var is_settled = true
    for at, equation in equations {
      noise_variance = equation.noise * equation.noise
      var gap = equation.total - errors[at], variance = noise_variance
      for term in equation.terms {
        unknown = unknowns[term.unknown]
        gap -= term.factor * max(unknown.value, 0.0)
        variance += term.factor * term.factor * unknown.variance
      }

      pull = gap / variance
      errors[at] += pull * noise_variance
      for term in equation.terms {
        edit unknown = unknowns[term.unknown]
        unknown.value += pull * term.factor * unknown.variance
      }

      if gap.abs() > precision * equation.noise { is_settled = false }
    }

    if is_settled { break }
  }

  unknowns.map(unknown => max(unknown.value, 0.0))
}
