import ./frame { silence }
import ./recording { Recording }
import ./scene { Pan }
import ./sound { Timing }

type FewTimes = Int where 1 <= it <= 12
type ShortSize = Int where 1 <= it <= 40
type Room = Int where 0 <= it <= 500

const plain = Level { low: 0.0, high: 0.0 }

// Its frames count up from 1, so each says which it is.
fn counting(size: Int, timing: Timing, level: Level = plain, pan: Pan = 0.0) -> Sound {
  recording = Recording.new(8000, size, index => Frame { left: 1.0, right: -1.0 } * F64(index + 1))
  Sound { name: "counting.wav", recording: Frozen.of(recording), level, timing, pan }
}

fn cue_of(sound: Sound, frames: Int, seed: u64 = 1) -> Cue {
  var seeds = random.new(seed)
  Cue.new(sound, frames, edit seeds)
}

fn one_pass(cue: Cue) -> List<Frame> {
  List.filled_by(cue.frames, position => cue.frame_at(position) else silence)
}

fn counts_in(cue: Cue) -> List<F64> { one_pass(cue).map(frame => frame.left) }

test "a play starts at its time, and what runs past the loop's end goes on at its start" {
  expect counts_in(cue_of(counting(3, :at(0)), 5)) == [1.0, 2.0, 3.0, 0.0, 0.0]
  expect counts_in(cue_of(counting(3, :at(2)), 5)) == [0.0, 0.0, 1.0, 2.0, 3.0]
  expect counts_in(cue_of(counting(3, :at(4)), 5)) == [2.0, 3.0, 0.0, 0.0, 1.0]
  expect counts_in(cue_of(counting(3, :at(1)), 3)) == [3.0, 1.0, 2.0]
}

// This looks for the harm itself, in what's heard alone.
test "a pass has the whole sound as often as asked, and nothing else" (
  size: ShortSize,
  times: FewTimes,
  room: Room,
  seed: u64,
) {
  frames = times * size + room
  heard = counts_in(cue_of(counting(size, :times(times)), frames, seed))
  expect heard.count(count => count == 1.0) == times
  expect heard.count(count => count != 0.0) == times * size
  for position, count in heard {
    if 0.0 < count < F64(size) { expect heard[(position + 1) % frames] == count + 1.0 }
  }
}

test "each play has one gain, within its level and before its pan, and the cue gives their range" (
  level: Level,
  pan: Pan,
  times: FewTimes,
  seed: u64,
) {
  cue = cue_of(counting(5, :times(times), level, pan), 100, seed)
  heard = one_pass(cue)
  var gains = List<F64>()
  for start, count in counts_in(cue_of(counting(5, :times(times)), 100, seed)) {
    if count != 1.0 { continue }
    factor = (heard[start].power() / 2.0).sqrt()
    gains.push(20.0 * factor.log10())
    first = Frame { left: (1.0 - pan).sqrt(), right: -(1.0 + pan).sqrt() } * factor
    for index in 0..5 {
      expect (heard[(start + index) % 100] - first * F64(index + 1)).peak() < 1e-9
    }
  }

  ordered = gains.sorted_by(gain => gain)
  (lowest, highest) = cue.gains()
  expect lowest.is_near(ordered[0], 1e-9) and highest.is_near(ordered[times - 1], 1e-9)
  expect level.low <= lowest <= highest <= level.high
}

test "the seed picks gains from all over the level, and starts from all round the loop" {
  cue = cue_of(counting(1, :times(1000), Level { low: -18.0, high: -9.0 }), 8000)
  for low in [-18.0, -15.0, -12.0] {
    expect cue.plays.count(play => low <= play.gain < low + 3.0) > 280
  }

  starts = List.filled_by(100, seed => cue_of(counting(1, :times(1)), 10, u64(seed)).first_start)
  expect Set.of(starts).size == 10
}

test "a rest lasts until the sound is next heard" (times: FewTimes, room: Room, seed: u64) {
  cue = cue_of(counting(3, :times(times)), 3 * times + room, seed)
  heard = counts_in(cue) + counts_in(cue)
  for position in 0..cue.frames {
    expect cue.rest_from(position) == heard[position..].find_where(count => count != 0.0)
  }
}
