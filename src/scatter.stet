// Scatters a sound's plays round a loop.
import random { Rng }
import ./wav { FrameCount }

pub const max_times = 1000

pub type Times = Int where 1 <= it <= max_times

// After this many rounds, nothing can be heard of the even spacing that the plays began with.
const rounds = 8

// From one start to the next there's room for a whole play, and half to twice the average.
pub spec fn is_fair_gap(gap: Int, times: Int, size: Int, frames: Int) -> Bool {
  gap >= size and 2 * gap * times >= frames and gap * times <= 2 * frames
}

// Returns when each play of `size` frames starts, counting from the first, and then when the first
// starts again.
pub fn scatter(times: Times, size: FrameCount, frames: FrameCount, edit rng: Rng) -> List<Int> {
  require times * size <= frames
  claim result.size == times + 1 and result[0] == 0 and result[times] == frames
  claim every i in 0..times { is_fair_gap(result[i + 1] - result[i], times, size, frames) }

  shortest = max(size, frames.ceil_div(2 * times))
  longest = 2 * frames / times
  var starts = List.filled_by(times + 1, i => i * frames / times)

  // Each play in turn moves to anywhere that its neighbors allow.
  for _ in 0..rounds {
    for i in 1..times {
      earliest = max(starts[i - 1] + shortest, starts[i + 1] - longest)
      latest = min(starts[i - 1] + longest, starts[i + 1] - shortest)
      starts[i] = rng.between(earliest, latest)
    }
  }

  // With little room, they may have come out even by chance.
  if times > 1 and starts[1] > shortest and is_even(starts) { starts[1] -= 1 }
  starts
}

fn is_even(starts: [Int]) -> Bool {
  every i, start in starts { start == i * starts[1] }
}
