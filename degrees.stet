// How far a line is from saturation. A table and a blend differ only in how they look that up.

part of saturation

type Measure = superheat | subcooling

// The lookup is a closure so that it's skipped for a line that isn't finite.
fn measure_line(measure: Measure, line: F32, look_up_saturation: fn() -> Answer) -> Answer {
  if not line.is_finite() { return :not_a_number }
  match look_up_saturation() {
    :in_range(saturation) => :in_range(match measure {
      :superheat => degrees_above(saturation, line)
      :subcooling => degrees_below(saturation, line)
    })
    outside => outside
  }
}

// A difference is -0 only when it's -0 less 0, and a meter would show that with its sign. So the
// next two functions first settle the sign of a line at zero. Unlike mending the result, that takes
// no time, since it needn't wait for the lookup.

fn degrees_above(saturation: F32, line: F32) -> F32 {
  proved require -65_504.0 <= saturation <= 65_504.0 and line.is_finite()

  claim result == line - saturation
  claim result.is_finite() and not identical(result, -0.0)

  // Adding 0 turns -0 into 0, and changes no other number. So the left side is never -0.
  (line + 0.0) - saturation
}

fn degrees_below(saturation: F32, line: F32) -> F32 {
  proved require -65_504.0 <= saturation <= 65_504.0 and line.is_finite()

  claim result == saturation - line
  claim result.is_finite() and not identical(result, -0.0)

  // Plain `saturation - line` would be -0 for a saturation of -0 and a line of 0. `0.0 - line` is
  // `-line`, except that both zeros give 0. So negating it gives the line back, but with either
  // zero as -0, and subtracting -0 never gives -0.
  saturation - -(0.0 - line)
}
