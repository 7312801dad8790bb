// A limit, and the two sides of a guard that it can be on.

must not panic

// One end of a guard. An open limit rejects its own value, as "below 81.5" does.
pub data Limit { value: F64, is_open: Bool = false }

// Whether `x` obeys this as an upper limit. A NaN never does.
pub fn Limit.caps(self, x: F64) -> Bool {
  if @is_open { x < @value } else { x <= @value }
}

// Whether `x` obeys this as a lower limit. A NaN never does.
pub fn Limit.floors(self, x: F64) -> Bool {
  if @is_open { x > @value } else { x >= @value }
}

pub type Side = low | high

pub inline fn Side.opposite(self) -> Side {
  if self is :low { :high } else { :low }
}

pub inline fn Side.sign(self) -> Int {
  if self is :low { -1 } else { 1 }
}

// The infinity that lies beyond every other value on this side.
pub inline fn Side.infinity(self) -> F64 {
  if self is :low { -F64.infinity() } else { F64.infinity() }
}

// Whether `x` obeys this as the limit on one side.
internal inline fn Limit.admits(self, side: Side, x: F64) -> Bool {
  if side is :low { @floors(x) } else { @caps(x) }
}

// Whether this leaves its side with no limit. An excluded infinity is still a limit.
internal inline fn Limit.is_absent(self, side: Side) -> Bool { @admits(side, side.infinity()) }

// The limit at the F32 that's nearest to this one, which may be on either side of it.
internal inline fn Limit.nearest_f32(self) -> Limit { Limit { ..self, value: F64(F32(@value)) } }
