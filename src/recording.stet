// A recorded sound that's held in memory.
import ./frame { Frame }
import ./wav { Rate }

pub const max_seconds = 120

const fade_seconds = 0.002

// An F32 holds a 24-bit sample exactly, in half the memory that a Frame would take.
data Packed { left: F32, right: F32 }

fn pack(frame: Frame) -> Packed { Packed { left: F32(frame.left), right: F32(frame.right) } }

fn Packed.frame(self) -> Frame { Frame { left: F64(@left), right: F64(@right) } }

pub type Recording { pub readonly rate: Rate, frames: List<Packed> } where not frames.is_empty()

// Asks `frame_at` for each index in order.
pub fn Recording.new<E>(rate: Rate, size: Int, frame_at: fn(Int) -> Frame fails E) -> Recording {
  require size >= 1
  claim if succeeds { result.rate == rate and result.size() == size }

  Recording { rate, frames: List.filled_by(size, index => pack(frame_at(index))) }
}

pub fn Recording.size(self) -> Size { @frames.size }

pub fn Recording.at(self, index: Int) -> Frame {
  require 0 <= index < @size()

  @frames[index].frame()
}

// Fades both ends linearly, to nothing in the first and last frames.
pub fn Recording.faded(take self) -> Recording {
  claim result.rate == @rate and result.size() == @size()

  fade_frames = fade_seconds * F64(@rate)
  var frames = take @frames
  size = frames.size
  for index, edit packed in frames {
    distance = F64(min(index, size - 1 - index))
    if distance < fade_frames { packed = pack(packed.frame() * (distance / fade_frames)) }
  }

  Recording { rate: @rate, frames }
}
