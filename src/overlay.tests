import ./fader { Swell }
import ./frame { silence }
import ./recording { Recording }
import ./scene { Bed }
import ./sound { Level, Sound, Timing }
import ./wav { Format }

type FewTimes = Int where 1 <= it <= 4
type ShortSize = Int where 1 <= it <= 1200
type Position = Int where 0 <= it < 5000

fn hum(name: Str, timing: Timing, size: Int = 100) -> Sound {
  recording = Recording.new(8000, size, _ => Frame { left: 0.5, right: 0.25 })
  Sound { name, recording: Frozen.of(recording), level: Level { low: -9.0, high: 0.0 }, timing }
}

fn scene_of(sounds: List<Sound>, seed: u64 = 1) -> Scene {
  bed = Bed { kind: :rain, swell: Swell { low: 0.0, level: 0.0, high: 0.0 }, drift: 1.0 }
  Scene { format: Format { frames: 5000, rate: 8000 }, seed, beds: [bed], sounds }
}

test "in every pass, each frame is the beds' plus each sound's" (
  placed: (ShortSize, Position),
  scattered: (ShortSize, FewTimes),
  seed: u64,
) {
  edge = each(0, stretch_frames - 1, stretch_frames, 4999)
  sounds = [
    hum("a", :at(placed.1), placed.0),
    hum("b", :times(scattered.1), scattered.0),
    hum("c", :at(edge), 1),
  ]

  var overlay = Overlay.new(scene_of(sounds, seed))
  beds = Frame { left: 0.1, right: -0.2 }
  for count in 0..10_000 {
    var expected = beds
    for cue in overlay.cues { expected += cue.frame_at(count % 5000) else silence }
    expect overlay.add_to(beds, count % 5000) == expected
  }
}

test "adding, removing or moving a sound leaves other recordings' plays and gains alone" (
  seed: u64,
) {
  (gull, bell, thunder) = (hum("gull", :times(5)), hum("bell", :at(9)), hum("thunder", :times(2)))
  before = cues_for(scene_of([gull, bell, gull], seed))
  after = cues_for(scene_of([thunder, bell, gull, thunder, gull], seed))
  expect before == [after[2], after[1], after[4]]
}

fn starts_of(cue: Cue) -> List<Int> {
  List.filled_by(5000, position => position).filter(position => {
    cue.frame_at(position) is not none and cue.frame_at((position + 4999) % 5000) is none
  })
}

test "another seed, another name or a second line with the same name has other plays" {
  gull = hum("gull", :times(5))
  cues = cues_for(scene_of([gull, gull, hum("tern", :times(5))])) + cues_for(scene_of([gull], 2))
  for other in cues[1..] {
    expect starts_of(other.value) != starts_of(cues[0].value) and other.gains() != cues[0].gains()
  }
}
