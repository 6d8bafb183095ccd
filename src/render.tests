import ./fader { Swell }
import ./frame { Frame }
import ./scene { Bed, Lufs }
import ./wav { Format }

type ShortLoop = Int where 1 <= it <= 10_000

fn frames_of(file: [u8]) -> List<Frame> {
  List.filled_by((file.size - 44) / 4, i => {
    Frame { left: sample_at(file, 44 + 4 * i), right: sample_at(file, 46 + 4 * i) }
  })
}

fn sample_at(file: [u8], at: Int) -> F64 {
  F64(i16.wrap(file.le16(at) else panic("the file is cut short"))) / 32767.0
}

test "the file is as long and as loud as asked, and the report describes it" (
  first: Bed,
  second: Bed,
  frames: ShortLoop,
  target: Lufs,
  seed: u64,
) {
  set_time_limit(120s)
  format = Format { frames, rate: 8000 }
  beds = [first, second]
  var file = List<u8>()
  report = render(Scene { format, loudness: target, seed, beds }, bytes => file.extend(bytes))
  expect file.size == 44 + 4 * frames

  sound = frames_of(file)
  var position = 0
  heard = loudness.measure(format, () => {
    position += 1
    sound[(position - 1) % frames]
  })

  expect heard.peak == F64(report.peak) / 32767.0
  expect report.peak <= 29_204  // -1 dBFS

  // Rounding moves a sample by up to half a step, which doesn't average out in a loop of a few
  // samples. With K-weighting and two channels, it can add this much to the sound's amplitude.
  rounding = 1.2 / 32767.0
  tolerance = 0.02 + loudness.decibels(1.0 + rounding / amplitude(target))
  match report.normalization {
    :on_target(_) => expect heard.loudness(0.0) is some(found) and found.is_near(target, tolerance)
    :held_by_peak(_, shortfall) => {
      expect report.peak == 29_204
      expect heard.loudness(shortfall) is some(found) and found.is_near(target, tolerance)
    }
    :silent => expect frames <= 2 and report.peak == 0
  }

  for index, bed in beds {
    fader = report.faders[index]
    expect bed.swell.low <= fader.lowest <= fader.highest <= bed.swell.high
  }
}

test "the quietest bed is still brought up to the target" {
  bed = Bed { kind: :wind, swell: Swell { low: -80.0, level: -80.0, high: -80.0 }, drift: 1.0 }
  scene = Scene { format: Format { frames: 8000, rate: 8000 }, beds: [bed] }
  expect render(scene, _ => {}).normalization is :on_target(_)
}
