// Writes 16-bit stereo WAV files.
import ./frame { Frame }

const header_size = 44
const frame_size = 4

// A WAV file gives its own size, less its first 8 bytes, as a 32-bit number.
pub const max_frames = (0xffff_ffff - (header_size - 8)) / frame_size
pub const min_rate = 8000
pub const max_rate = 384_000

pub type FrameCount = Int where 1 <= it <= max_frames
pub type Rate = Int where min_rate <= it <= max_rate
pub type Passes = Int where it >= 1

// How many frames a sound has, and how many of them are played each second.
pub data Format { frames: FrameCount, rate: Rate }

pub fn Format.seconds(self) -> F64 { F64(@frames) / F64(@rate) }

// The most times that a sound fits in one file, back to back.
pub fn Format.max_passes(self) -> Passes {
  claim @frames * result <= max_frames < @frames * (result + 1)

  max_frames / @frames
}

pub fn Format.repeated(self, passes: Passes) -> Format {
  require passes <= @max_passes()
  claim result.frames == passes * @frames and result.rate == @rate

  Format { frames: @frames * passes, rate: @rate }
}

// Rounds a sample to 16 bits. One that's beyond full scale stops there.
pub fn to_pcm(sample: F64) -> i16 {
  claim if sample.abs() <= 1.0 { (F64(result) - sample * 32767.0).abs() <= 0.501 }
  claim if sample >= 1.0 { result == 32767 }
  claim if sample <= -1.0 { result == -32767 }

  // A sample at or under -1 dBFS stays there.
  claim if sample.abs() <= 0.89126 { -29_204 <= result <= 29_204 }

  // Wrapping around would flip the sign.
  claim if sample >= 0.0 { result >= 0 }
  claim if sample <= 0.0 { result <= 0 }

  i16((sample.clamp(-1.0, 1.0) * 32767.0).round().to_int() else panic("a sample is NaN"))
}

// Reads two bytes as a player does: low byte first, in two's complement.
spec fn sample_in(low: u8, high: u8) -> Int {
  low + 256 * high - (if high >= 128 { 65536 } else { 0 })
}

fn frame_bytes(frame: Frame) -> [u8; frame_size] {
  claim sample_in(result[0], result[1]) == to_pcm(frame.left)
  claim sample_in(result[2], result[3]) == to_pcm(frame.right)

  left = u16.wrap(to_pcm(frame.left)).le_bytes()
  right = u16.wrap(to_pcm(frame.right)).le_bytes()
  [left[0], left[1], right[0], right[1]]
}

fn header(format: Format) -> List<u8> {
  claim result.size == 44
  claim result.le32(4) is some(rest_size) and rest_size == 36 + 4 * format.frames
  claim result.le32(24) is some(rate) and rate == format.rate
  claim result.le32(40) is some(data_size) and data_size == 4 * format.frames

  data_size = format.frames * frame_size
  var bytes = List<u8>()
  bytes.extend("RIFF")
  bytes.put_le32(u32(header_size - 8 + data_size))
  bytes.extend("WAVEfmt ")
  bytes.put_le32(16)  // the size of the fields from here to "data"
  bytes.put_le16(1)   // integer PCM
  bytes.put_le16(2)   // channels
  bytes.put_le32(u32(format.rate))
  bytes.put_le32(u32(format.rate * frame_size))
  bytes.put_le16(frame_size)
  bytes.put_le16(16)  // bits in a sample
  bytes.extend("data")
  bytes.put_le32(u32(data_size))
  bytes
}

// Passes a whole file to `add` a piece at a time. It asks `next_frame` for each position in order.
pub fn write<E>(format: Format, next_frame: fn(Int) -> Frame, add: fn([u8]) fails E) fails E {
  add(header(format))
  for position in 0..format.frames {
    invariant frame_bytes.calls.size == position

    add(frame_bytes(next_frame(position)))
  }
}
