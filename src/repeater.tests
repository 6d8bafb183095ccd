import ./scene { Bed, Scene }
import ./wav { Format }

type ShortLoop = Int where 1 <= it <= 2000

test "each pass is the first one again, to the last bit, whether or not it's kept" (
  bed: Bed,
  frames: ShortLoop,
  seed: u64,
  keeps_pass: Bool,
) {
  scene = Scene { format: Format { frames, rate: 8000 }, seed, beds: [bed] }
  var playback = Playback.new(scene), repeater = Repeater.new(playback, keeps_pass)
  first = List.filled_by(frames, _ => playback.next())
  for _ in 0..3 { expect List.filled_by(frames, _ => repeater.next()) == first }
}
