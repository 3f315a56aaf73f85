// What the record of a tile's error promises about one channel of one pixel. This is only for
// claims.
//
// The surface doesn't know a pixel's true value. So a Dot is all that it does know, and `allows`
// says which true values that leaves. Drawing is right if the true value is never ruled out.

import ./block { Wear, faded, mixture }
import ./gradient { Grain, Scale, grain_of, middle_of_cell, on_scale, rounding_error }

// One channel of one pixel of a full-color buffer. It's crisp if a fill or solid text drew it.
pub spec data Sample { value: u8, is_crisp: Bool }

// What a write does to a Sample. It puts `under` in its place, if there is one, and then covers a
// share of it, out of 255, with `over`. Only a tint leaves it crisp if it's partly covered.
pub spec data Change { under: Sample? = none, over: u8 = 0, share: u8 = 0, is_tint: Bool = false }

// A see-through picture's pixel is never crisp, even if it's opaque.
pub spec fn Change.see_through(value: u8, share: u8) -> Change {
  if share == 255 {
    Change { under: Sample { value, is_crisp: false } }
  } else {
    Change { over: value, share }
  }
}

pub spec fn Change.on(self, before: Sample) -> Sample {
  under = @under else before
  if @share == 0 { return under }
  if @share == 255 { return Sample { value: @over, is_crisp: true } }
  Sample { value: mixture(under.value, @over, @share), is_crisp: @is_tint and under.is_crisp }
}

// The last four fields are what its tile's Wear says of it.
pub spec data Dot {
  shown: Sample,
  is_exact: Bool = true,
  error: u8 = 0,
  grain: Grain = 0,
  coarsest: Grain = 0,
  slack: u8 = 0,
} where grain <= coarsest

pub spec fn Dot.of(shown: Sample, is_exact: Bool, wear: Wear, channel: Int, i: Int) -> Dot {
  require 0 <= channel < 3, 0 <= i < 64

  Dot {
    shown,
    is_exact,
    error: wear.error_at(i),
    grain: wear.grains[channel],
    coarsest: max(wear.grains[0], max(wear.grains[1], wear.grains[2])),
    slack: wear.slack_at(i),
  }
}

pub spec fn Dot.allows(self, truth: Sample) -> Bool {
  opaque

  claim not result or (Int(truth.value) - @shown.value).abs() <= @error
  claim not result or not truth.is_crisp or truth.value == @shown.value
  claim truth != @shown or result by { cases @grain }

  if truth.is_crisp and not @shown.is_crisp { return false }
  if @is_exact or @shown.is_crisp { return truth.value == @shown.value }

  // The middle of a cell stands for all of it, and any other value only for its own half.
  bits = if @shown.value == middle_of_cell(@shown.value, @grain) {
    @grain
  } else {
    max(@grain, 1) - 1
  }

  start = (@shown.value >> bits) << bits
  distance = (Int(truth.value) - @shown.value).abs()
  distance <= @error
    and start - @slack <= truth.value < start + (1 << bits) + @slack
    and (@slack > 0 or distance <= rounding_error(@grain))
}

// Only rounding makes a pixel approximate, and a crisp one never is.
pub spec fn Dot.is_valid(self) -> Bool { @is_exact or @coarsest > 0 and not @shown.is_crisp }

// Whether this allows all that the other does.
pub spec fn Dot.covers(self, other: Dot) -> Bool {
  opaque

  every truth: Sample { not other.allows(truth) or @allows(truth) }
}

// Whether this shows what the other does, with at least its wear.
pub spec fn Dot.bears(self, other: Dot) -> Bool {
  @shown == other.shown
    and @is_exact == other.is_exact
    and (other.is_exact
      or @error >= other.error
        and @grain >= other.grain
        and @coarsest >= other.coarsest
        and @slack >= other.slack)
}

// Whether they're the same, apart from the wear that an exact dot doesn't use.
pub spec fn Dot.is_like(self, other: Dot) -> Bool { @bears(other) and other.bears(self) }

// What's known after a change, until the tile is packed again.
pub spec fn Dot.after(self, change: Change) -> Dot {
  shown = change.on(@shown)
  if change.under is not none or change.share == 255 { return Dot { shown } }
  if change.share == 0 or @is_exact { return Dot { ..self, shown } }
  if change.is_tint {
    error = faded(@error, change.share)
    return Dot { ..self, shown, error, slack: error }
  }

  Dot { ..self, shown, slack: max(@slack, @error) }
}

// Whether this is what rounding to a scale makes of the other.
pub spec fn Dot.rounds(self, other: Dot, scale: Scale) -> Bool {
  @shown.value == on_scale(other.shown.value, scale)
    and @grain == grain_of(scale)
    and not other.shown.is_crisp
    and not @shown.is_crisp
    and @grain >= other.grain
    and @slack == other.slack
    and @error == min(@slack + rounding_error(@coarsest), 255)
    and (not @is_exact or @error == 0)
}

pub proof fn change_keeps_the_truth(dot: Dot, change: Change, truth: Sample) {
  require dot.allows(truth)
  claim dot.after(change).allows(change.on(truth))

  // Blending brings the shown value no further from the true one, but may leave that outside the
  // new value's cell. That's why the dot's error becomes its slack.
  mixing_brings_closer(dot.shown.value, truth.value, change.over, change.share)
  mixing_fades(dot.shown.value, truth.value, change.over, change.share, dot.error)
}

proof fn mixing_brings_closer(a: u8, b: u8, over: u8, share: u8) {
  claim (Int(mixture(a, over, share)) - mixture(b, over, share)).abs() <= (Int(a) - b).abs()
}

proof fn mixing_fades(a: u8, b: u8, over: u8, share: u8, error: u8) {
  claim (Int(a) - b).abs() > error
    or (Int(mixture(a, over, share)) - mixture(b, over, share)).abs() <= faded(error, share)
}

pub proof fn more_wear_keeps_the_truth(dot: Dot, other: Dot) {
  require dot.shown == other.shown
  require other.is_exact
    or other.shown.is_crisp
    or not dot.is_exact
      and (dot.error >= other.error
        or other.slack == 0 and dot.error >= rounding_error(other.grain))
      and dot.grain >= other.grain
      and dot.slack >= other.slack
  claim dot.covers(other)
}

pub proof fn rounding_keeps_the_truth(dot: Dot, other: Dot, scale: Scale) {
  require dot.rounds(other, scale)
  claim dot.covers(other)
}

pub proof fn covering_is_transitive(a: Dot, b: Dot, c: Dot) {
  require a.covers(b), b.covers(c)
  claim a.covers(c)
}
