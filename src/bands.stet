// Bounds a value over a whole stretch of one box's moves, by two straight lines. Plain ranges
// wouldn't do, since they can't see that `pay - percent(20, pay)` only rises.
import big { Integer }
import ./derived { Operation }
import ./linear { floor_div }
import ./percent { Rate, exact_share, whole }

// How far a stretch goes on from its first move, or none if it never ends.
pub type Length = Integer?

pub spec fn reaches(length: Length, distance: Int) -> Bool {
  distance >= 0 and if length is some(last) { distance <= last.value() }
}

// For claims: a value, and how far into the stretch it is.
pub spec data Sample { value: Int, distance: Int }

// Both are in millionths.
data Line { base: Integer, slope: Integer }

spec fn Line.at(self, sample: Sample) -> Int { @base.value() + @slope.value() * sample.distance }

fn Line.plus(self, other: Line) -> Line {
  claim every sample: Sample { result.at(sample) == @at(sample) + other.at(sample) }

  Line { base: @base.add(other.base), slope: @slope.add(other.slope) }
}

fn Line.times(self, factor: Integer) -> Line {
  claim every sample: Sample { result.at(sample) == @at(sample) * factor.value() }

  Line { base: @base.mul(factor), slope: @slope.mul(factor) }
}

fn Line.negated(self) -> Line {
  claim every sample: Sample { result.at(sample) == -@at(sample) }

  Line { base: @base.neg(), slope: @slope.neg() }
}

// Returns a line that's at least a half below this rate of it.
fn Line.below_share(self, rate: Rate) -> Line {
  claim every sample: Sample {
    if sample.distance >= 0 {
      (result.at(sample) + whole / 2) * whole <= @at(sample) * rate
    }
  }

  divisor = Integer.from_int(whole)
  slope = floor_div(@slope.mul_int(rate), divisor)
  spec lost = @slope.value() * rate - slope.value() * whole
  prove lost >= 0

  Line { base: floor_div(@base.mul_int(rate), divisor).sub_int(whole / 2), slope }
}

// Returns the largest whole number that's under the line anywhere in the stretch, if there is one.
fn Line.peak(self, length: Length) -> Integer? {
  claim if result is some(peak) {
    every sample: Sample {
      if reaches(length, sample.distance) { @at(sample) < (peak.value() + 1) * whole }
    }
  }

  top = if @slope.sign() <= 0 { @base } else { @base.add(@slope.mul(try length)) }
  floor_div(top, Integer.from_int(whole))
}

pub type Band { low: Line, high: Line }

pub spec fn Band.has(self, sample: Sample) -> Bool {
  opaque

  @low.at(sample) <= sample.value * whole <= @high.at(sample)
}

// The band of a value that changes by `step` with each move.
pub fn Band.new(start: Integer, step: Int = 0) -> Band {
  claim every sample: Sample {
    if sample.value == start.value() + step * sample.distance { result.has(sample) }
  }

  line = Line { base: start.mul_int(whole), slope: Integer.from_int(step * whole) }
  Band { low: line, high: line }
}

// Adds a multiple of another value.
pub fn Band.plus(self, other: Band, factor: Integer) -> Band {
  claim every a: Sample {
    every b: Sample {
      if @has(a) and other.has(b) and a.distance == b.distance {
        result.has(Sample { ..a, value: a.value + factor.value() * b.value })
      }
    }
  }

  if factor.negative {
    Band { low: @low.plus(other.high.times(factor)), high: @high.plus(other.low.times(factor)) }
  } else {
    Band { low: @low.plus(other.low.times(factor)), high: @high.plus(other.high.times(factor)) }
  }
}

// Returns the least and the most that the value can be, where it has such a limit.
pub fn Band.limits(self, length: Length) -> (Integer?, Integer?) {
  claim every sample: Sample {
    if reaches(length, sample.distance) and @has(sample) {
      (if result.0 is some(least) { least.value() <= sample.value })
        and if result.1 is some(most) { sample.value <= most.value() }
    }
  }

  (@low.negated().peak(length)?.neg(), @high.peak(length))
}

// In a stretch of just one move, an exact argument gives an exact result.
pub fn Band.apply(self, operation: Operation, length: Length) -> Band {
  claim every sample: Sample {
    if reaches(length, sample.distance) and @has(sample) {
      result.has(Sample { ..sample, value: operation.exact(sample.value) })
    }
  }

  (least, most) = @limits(length)
  match operation {
    :excess => {
      if least is some(low) and not low.negative { return self }
      if most is some(high) and high.sign() <= 0 { return Band(Integer.from_int(0)) }
      Band {
        low: Line {
          base: not_below_zero(@low.base),
          slope: not_below_zero(@low.slope.neg()).neg(),
        },
        high: Line { base: not_below_zero(@high.base), slope: not_below_zero(@high.slope) },
      }
    }
    :share(rate) => {
      if least is some(low) and most is some(high) {
        share = percent.share(rate, low)
        if share.compare(percent.share(rate, high)) == 0 { return Band(share) }
      }

      Band { low: @low.below_share(rate), high: @high.negated().below_share(rate).negated() }
    }
  }
}

fn not_below_zero(number: Integer) -> Integer {
  claim result.value() == max(number.value(), 0)

  if number.negative { Integer.from_int(0) } else { number }
}
