// The summary that's printed after a loop is saved.
import unicode
import ./cue { Cue }
import ./fader { Fader, share_for }
import ./loudness { Normalization, absolute_gate }
import ./scene { Bed, Scene }
import ./wav { Format, Passes }

// `faders` has one for each of the scene's beds, and `cues` one for each of its sounds. `peak` is
// the file's highest sample.
pub data Report {
  scene: Scene,
  passes: Passes,
  faders: List<Fader>,
  cues: List<Frozen<Cue>>,
  normalization: Normalization,
  peak: i16,
}

pub fn Report.text(self) -> Text { unicode.format_table(@rows(), []) }

fn Report.rows(self) -> List<List<Text>> {
  // The loop has a row, and so does a file of several passes. Then each bed has one and then each
  // sound, in the scene's order.
  spec first = if @passes > 1 { 2 } else { 1 }
  claim result.size == first + @faders.size + @cues.size + 2
  claim every bed, fader in @faders {
    @scene.beds.get(bed) is some(own) and result[first + bed] == bed_row(own, @scene.format, fader)
  }

  claim every index, cue in @cues { result[first + @faders.size + index] == sound_row(cue.value) }
  claim result[first + @faders.size + @cues.size] == ["loudness", @loudness_text()]

  format = @scene.format
  var rows: List<List<Text>> = [
    [
      "loop",
      "{samples_text(format)} at {format.rate} Hz ({seconds_text(format)}), seed {@scene.seed}",
    ],
  ]

  if @passes > 1 { rows.push(file_row(format, @passes)) }

  for index, fader in @faders { rows.push(bed_row(@scene.beds[index], format, fader)) }
  for cue in @cues { rows.push(sound_row(cue.value)) }

  rows.push(["loudness", @loudness_text()])
  rows.push(["peak", @peak_text()])
  rows
}

fn file_row(format: Format, passes: Passes) -> List<Text> {
  whole = format.repeated(passes)
  ["file", "{samples_text(whole)} in {passes.with_commas()} passes ({seconds_text(whole)})"]
}

fn samples_text(format: Format) -> Text { format.frames.with_noun("sample", "samples") }

fn seconds_text(format: Format) -> Text { "{format.seconds().round_to(6).without_exponent()} s" }

// Rounding the number first would drop the sign too, but could tip a tie the other way.
fn gain_text(decibels: F64) -> Text {
  claim result != "-0.00"
  claim result == decibels.to_fixed(2) or (result == "0.00" and decibels.to_fixed(2) == "-0.00")

  text = decibels.to_fixed(2)
  if text == "-0.00" { "0.00" } else { text }
}

fn bed_row(bed: Bed, format: Format, fader: Fader) -> List<Text> {
  claim result.size == 2 and result[0] == bed.kind.name
  claim result[1].starts_with("gain {gain_text(fader.lowest)} to {gain_text(fader.highest)} dB")

  reached = "{gain_text(fader.lowest)} to {gain_text(fader.highest)} dB"
  allowed = "{fader.swell.low}..{fader.swell.high}"
  is_narrowed = share_for(format, bed.drift) < 1.0 and fader.swell.low < fader.swell.high
  remark = if is_narrowed { ", narrowed as its drift is longer than the loop" } else { "" }
  [bed.kind.name, "gain {reached} (swell {allowed}{remark})"]
}

fn sound_row(cue: Cue) -> List<Text> {
  claim result.size == 2 and result[0] == "sound"
  claim result[1].starts_with("gain {gain_text(cue.gains().0)} to {gain_text(cue.gains().1)} dB")

  (lowest, highest) = cue.gains()
  how_often = cue.sound.timing.how_often()
  ["sound", "gain {gain_text(lowest)} to {gain_text(highest)} dB ({cue.sound.name}, {how_often})"]
}

fn Report.loudness_text(self) -> Text {
  // The row begins with the target if that was met, and otherwise with what happened instead.
  claim match @normalization {
    :on_target(_) => result.starts_with("{@scene.loudness} LUFS")
    :held_by_peak(_, shortfall) => result.starts_with("{shortfall.to_fixed(2)} dB short of")
    :under_gate(_) =>
      result.starts_with("at least {(@scene.loudness - absolute_gate).to_fixed(2)} dB short of")
    :silent => result.starts_with("silent")
  }

  target = @scene.loudness
  gain = gain_text(loudness.decibels(@normalization.factor()))
  short = "dB short of {target} LUFS, as a master gain above {gain} dB risks clipping"
  match @normalization {
    :on_target(_) => "{target} LUFS, after a master gain of {gain} dB"
    :held_by_peak(_, shortfall) => "{shortfall.to_fixed(2)} {short}"
    :under_gate(_) => "at least {(target - absolute_gate).to_fixed(2)} {short}"
    :silent => "silent, as the loop is too short to hold any of this sound"
  }
}

fn Report.peak_text(self) -> Text {
  if @peak == 0 { return "0 of 32767" }
  "{loudness.decibels(F64(@peak) / 32767.0).to_fixed(2)} dBFS ({@peak} of 32767)"
}
