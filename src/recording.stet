// A recorded sound that's held in memory.
import ./frame { Frame }
import ./wav { Rate }

pub const max_seconds = 120

// An F32 holds a 24-bit sample exactly, in half the memory that a Frame would take.
data Packed { left: F32, right: F32 }

fn pack(frame: Frame) -> Packed { Packed { left: F32(frame.left), right: F32(frame.right) } }

pub type Recording { pub readonly rate: Rate, frames: List<Packed> } where not frames.is_empty()

// Asks `frame_at` for each index in order.
pub fn Recording.new<E>(rate: Rate, size: Int, frame_at: fn(Int) -> Frame fails E) -> Recording {
  require size >= 1
  claim if succeeds { result.rate == rate and result.size() == size }

  Recording { rate, frames: List.filled_by(size, index => pack(frame_at(index))) }
}

pub fn Recording.size(self) -> Size { @frames.size }

pub fn Recording.at(self, index: Int) -> Frame {
  require 0 <= index < @size()

  Frame { left: F64(@frames[index].left), right: F64(@frames[index].right) }
}
