import ./fader { Swell, amplitude }
import ./frame { silence }
import ./overlay
import ./recording { Recording }
import ./sound { Level, Sound }

type Thousandths = Int where -80_000 <= it <= 20_000

// A report in which a bed, a sound and the master all have this gain.
fn report_with(gain: F64) -> Report {
  swell = Swell { low: gain, level: gain, high: gain }
  sound = Sound {
    name: "tick.wav",
    recording: Frozen.of(Recording.new(8000, 1, _ => silence)),
    level: Level { low: gain, high: gain },
    timing: :at(0),
  }

  beds = [Bed { kind: :wind, swell, drift: 1.0 }]
  scene = Scene { format: Format { frames: 8000, rate: 8000 }, beds, sounds: [sound] }
  factor = amplitude(gain)
  Report {
    scene,
    passes: 1,
    faders: [Fader.new(swell, 0.0)],
    cues: overlay.cues_for(scene),
    normalization: each(
      Normalization.on_target(factor),
      :held_by_peak(factor, 1.0),
      :under_gate(factor),
    ),
    peak: 1000,
  }
}

test "every gain in the report is given to the nearest hundredth, and zero has no sign" (
  thousandths: Thousandths,
) {
  gain = F64(thousandths) / each(1e3, 1e7)
  rows = report_with(gain).rows().map(row => row[1].words().list().map(word => copy word))
  master = rows[3][(rows[3].find_last_where(word => word == "dB") else panic("it has a gain")) - 1]
  for shown in [rows[1][1], rows[1][3], rows[2][1], rows[2][3], master] {
    expect shown.cut('.').1?.size == 2
    expect shown.to_float() is some(number) and number.is_near(gain, 0.005 + 1e-12)
    expect shown.starts_with("-") == (shown.to_float() is some(signed) and signed < 0.0)
  }
}
