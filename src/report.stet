// The summary that's printed after a loop is saved.
import unicode
import ./fader { Fader }
import ./loudness { Normalization }
import ./scene { Scene }

// `faders` has one for each of the scene's beds, and `peak` is the file's highest sample.
pub data Report { scene: Scene, faders: List<Fader>, normalization: Normalization, peak: i16 }

pub fn Report.text(self) -> Text {
  format = @scene.format
  seconds = format.seconds().round_to(6)
  samples = format.frames.with_noun("sample", "samples")
  var rows: List<List<Text>> = [
    ["loop", "{samples} at {format.rate} Hz ({seconds.without_exponent()} s), seed {@scene.seed}"],
  ]

  for index, fader in @faders {
    reached = "{fader.lowest.to_fixed(2)} to {fader.highest.to_fixed(2)} dB"
    allowed = "{fader.swell.low}..{fader.swell.high}"
    rows.push([@scene.beds[index].kind.name, "gain {reached} (swell {allowed})"])
  }

  rows.push(["loudness", @loudness_text()])
  rows.push(["peak", @peak_text()])
  unicode.format_table(rows, [])
}

fn Report.loudness_text(self) -> Text {
  target = @scene.loudness
  match @normalization {
    :on_target(gain) => "{target} LUFS, after a master gain of {gain.to_fixed(2)} dB"
    :held_by_peak(gain, shortfall) => "{shortfall.to_fixed(2)} dB short of {target} LUFS, as a master gain above {gain.to_fixed(2)} dB risks clipping"
    :silent => "silent, as the loop is too short to hold any of this sound"
  }
}

fn Report.peak_text(self) -> Text {
  if @peak == 0 { return "0 of 32767" }
  "{loudness.decibels(F64(@peak) / 32767.0).to_fixed(2)} dBFS ({@peak} of 32767)"
}
