// One instant of stereo sound. Full scale is from -1 to 1.
pub data Frame { left: F64, right: F64 }

pub Frame is vector

pub const silence = Frame { left: 0.0, right: 0.0 }

// Ringing that's left to die away reaches subnormal numbers, which some processors are very slow
// with. Adding this gives it a floor, and is lost in the rounding of any real sound.
pub const ringing_floor = 1e-100

// Scales each channel by its own factor. This is what `a * b` means for two frames.
pub fn Frame.times(self, other: Frame) -> Frame {
  Frame { left: @left * other.left, right: @right * other.right }
}

pub fn Frame.peak(self) -> F64 { max(@left.abs(), @right.abs()) }

pub fn Frame.power(self) -> F64 { @left * @left + @right * @right }

expect Frame { left: 1.0, right: -2.0 } * 0.5 + Frame { left: 1.0, right: 0.0 }
  == Frame { left: 1.5, right: -1.0 }

expect Frame { left: 1.0, right: -2.0 } * Frame { left: 3.0, right: 0.5 }
  == Frame { left: 3.0, right: -1.0 }

expect Frame { left: 1.0, right: -2.0 }.peak() == 2.0
expect Frame { left: 1.0, right: -2.0 }.power() == 5.0

// Returns each channel's factor for a position from -1 (left) to 1 (right). Both are 1 in the
// center, and their power is the same everywhere.
pub fn panned(position: F64) -> Frame {
  Frame { left: (1.0 - position).sqrt(), right: (1.0 + position).sqrt() }
}

expect panned(0.0) == Frame { left: 1.0, right: 1.0 }
expect panned(-1.0).right == 0.0
expect panned(0.3).power().is_near(2.0, 1e-12)
