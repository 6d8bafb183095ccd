// One instant of stereo sound. Full scale is from -1 to 1.
pub data Frame { left: F64, right: F64 }

pub Frame is vector

pub const silence = Frame { left: 0.0, right: 0.0 }

// Scales each channel by its own factor. This is what `a * b` means for two frames.
pub fn Frame.times(self, other: Frame) -> Frame {
  Frame { left: @left * other.left, right: @right * other.right }
}

pub fn Frame.peak(self) -> F64 { max(@left.abs(), @right.abs()) }

pub fn Frame.power(self) -> F64 { @left * @left + @right * @right }

expect Frame { left: 1.0, right: -2.0 } * 0.5 + Frame { left: 1.0, right: 0.0 }
  == Frame { left: 1.5, right: -1.0 }

expect Frame { left: 1.0, right: -2.0 } * Frame { left: 3.0, right: 0.5 }
  == Frame { left: 3.0, right: -1.0 }

expect Frame { left: 1.0, right: -2.0 }.peak() == 2.0
expect Frame { left: 1.0, right: -2.0 }.power() == 5.0
