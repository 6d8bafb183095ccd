// Reads a scene file. README.md describes the format.
import big { Integer }
import decimal
import ./fader { Decibels, DriftSeconds, Swell }
import ./sound { Sound }
import ./wav { Format, FrameCount, Rate }

// Loudness can't be measured near -70 LUFS, where the standard stops counting a sound at all.
const min_loudness = -60.0

pub type Lufs = F64 where min_loudness <= it <= 0.0
pub type Pan = F64 where -1.0 <= it <= 1.0
pub type Kind = rain | wind | surf

pub data Bed { kind: Kind, swell: Swell, drift: DriftSeconds, pan: Pan = 0.0 }

pub data Scene {
  format: Format,
  loudness: Lufs = -23.0,
  seed: u64 = 0,
  beds: List<Bed>,
  sounds: List<Sound> = [],
} where not beds.is_empty() and sounds.all(sound => sound.fits(format.frames))

// `line` is none if the scene as a whole is at fault.
pub data Invalid { line: Int?, reason: Text }

// A mistake in one line, whose number isn't known yet.
data Mistake { reason: Text }

// A time as an exact fraction. A float would make 0.07s at 48000 Hz a fraction of a sample.
data Seconds { numerator: Integer, denominator: Integer }

// A length may be written as 6e1s. With a huge exponent, its digits would fill the memory.
const max_exponent = 999

type Length = seconds(Seconds) | samples(Int)

// What the lines so far have given. The length can't be counted in frames until the rate is known.
type Draft {
  length: Length? = none,
  length_line: Int = 0,
  rate: Rate? = none,
  loudness: Lufs? = none,
  seed: u64? = none,
  beds: List<Bed> = [],
}

pub fn parse(text: Str) -> Scene {
  var draft = Draft {}
  for index, line in text.trim_prefix("\u{feff}").lines() {
    (content, _) = line.cut('#')
    draft.add(content.words().list(), index + 1) catch mistake {
      fail Invalid { line: index + 1, reason: mistake.reason }
    }
  }

  draft.finish()
}

fn Draft.add(edit self, words: [Str], line: Int) {
  name = words.first() else return
  if Kind.from_name(name) is some(kind) {
    @beds.push(parse_bed(kind, words[1..]))
    return
  }

  value = words[1..].join(" ")
  match name {
    "length" => {
      set_once(edit @length, name, parse_length(value))
      @length_line = line
    }
    "rate" => set_once(edit @rate, name, parse_rate(value))
    "loudness" => set_once(edit @loudness, name, parse_loudness(value))
    "seed" => set_once(edit @seed, name, parse_seed(value))
    else => fail expected("length, rate, loudness, seed, rain, wind or surf", name)
  }
}

fn Draft.finish(self) -> Scene {
  length = @length else fail missing("a length, such as `length 60s`")
  rate = @rate else fail missing("a sample rate, such as `rate 48000`")
  if @beds.is_empty() {
    fail missing("a bed, such as `rain level -6 swell -12..-3 drift 20s`")
  }

  frames = count_frames(length, rate) catch mistake {
    fail Invalid { line: @length_line, reason: mistake.reason }
  }

  var scene = Scene { format: Format { frames, rate }, beds: @beds }
  if @loudness is some(loudness) { scene.loudness = loudness }
  if @seed is some(seed) { scene.seed = seed }
  scene
}

fn count_frames(length: Length, rate: Rate) -> FrameCount {
  claim if succeeds { length.lasts(result, rate) }

  // No length that a WAV file can hold is refused.
  claim every frames: FrameCount {
    if length.lasts(frames, rate) { succeeds }
  }

  (dividend, divisor) = match length {
    :samples(count) => (Integer.from_int(count), Integer.from_int(1))
    :seconds(time) => (time.numerator.mul_int(rate), copy time.denominator)
  }

  rounded = dividend.div_rounded(divisor, :half_up) else panic("the divisor is a power of ten")
  nearest = as_frame_count(rounded) else fail Mistake {
    reason: "the length must be from 1 to {wav.max_frames} samples, the most that a WAV file holds",
  }

  if not dividend.sub(divisor.mul_int(nearest)).is_zero() {
    fail Mistake {
      reason: "the length isn't a whole number of samples at {rate} Hz. The nearest is `length {nearest} samples`",
    }
  }

  nearest
}

fn as_frame_count(number: Integer) -> FrameCount? { FrameCount.of(try number.to_int()) }

// The length is exactly this many frames.
spec fn Length.lasts(self, frames: Int, rate: Rate) -> Bool {
  match self {
    :samples(count) => frames == count
    :seconds(time) => frames * time.denominator.value() == time.numerator.value() * rate
  }
}

// Reads the pairs after a bed's kind, such as `level -6 swell -12..-3 drift 20s`, in any order.
fn parse_bed(kind: Kind, words: [Str]) -> Bed {
  var level: Decibels? = none, range: (Decibels, Decibels)? = none
  var drift: DriftSeconds? = none, pan: Pan? = none
  for pair in words.chunks(2) {
    name = pair[0]
    value = pair[1..].join("")
    match name {
      "level" => set_once(edit level, name, parse_decibels(value))
      "swell" => set_once(edit range, name, parse_range(value))
      "drift" => set_once(edit drift, name, parse_drift(value))
      "pan" => set_once(edit pan, name, parse_pan(value))
      else => fail expected("level, swell, drift or pan", name)
    }
  }

  (some(base), some((low, high)), some(seconds)) = (level, range, drift) else fail Mistake {
    reason: "a bed needs a level, a swell and a drift, as in `{kind.name} level -6 swell -12..-3 drift 20s`",
  }

  if not (low <= base <= high) {
    fail Mistake { reason: "the level, {base}, is outside the swell, {low}..{high}" }
  }

  Bed { kind, swell: Swell { low, level: base, high }, drift: seconds, pan: pan else 0.0 }
}

fn parse_length(text: Str) -> Length {
  if text.strip_suffix(" samples")?.to_int() is some(count) { return :samples(count) }
  if text.strip_suffix("s") is some(number) and parse_seconds(number) is some(time) {
    return :seconds(time)
  }

  fail expected("a length such as `60s` or `2880000 samples`", text)
}

fn parse_seconds(text: Str) -> Seconds? {
  written = try decimal.split(text)
  if written.exponent.abs() > max_exponent { return none }
  digits = try Integer.parse_decimal(written.digits())
  signed = if written.is_negative { digits.neg() } else { digits }
  ten = Integer.from_int(10)
  Seconds {
    numerator: signed.mul(ten.pow(max(written.scale(), 0))),
    denominator: ten.pow(max(-written.scale(), 0)),
  }
}

fn parse_rate(text: Str) -> Rate {
  if text.to_int() is some(number) and Rate.of(number) is some(rate) { return rate }
  fail expected("a sample rate from {wav.min_rate} to {wav.max_rate}", text)
}

fn parse_loudness(text: Str) -> Lufs {
  if text.to_float() is some(number) and Lufs.of(number) is some(lufs) { return lufs }
  fail expected("a loudness in LUFS from {min_loudness} to 0", text)
}

fn parse_seed(text: Str) -> u64 {
  text.to_u64() else fail expected("a whole number from 0 to {u64.max_value()}", text)
}

fn parse_decibels(text: Str) -> Decibels {
  if text.to_float() is some(number) and Decibels.of(number) is some(gain) { return gain }
  fail expected("decibels from {fader.min_decibels} to {fader.max_decibels}", text)
}

fn parse_range(text: Str) -> (Decibels, Decibels) {
  (first, some(second)) = text.cut_text("..") else fail expected("a swell such as `-12..-3`", text)
  low = parse_decibels(first)
  high = parse_decibels(second)

  // In `-3...5`, the maximum could be read as either 5 or .5.
  if second.starts_with(".") { fail expected("a swell such as `-12..-3`", text) }
  if low > high {
    fail expected("the swell's minimum before its maximum", text)
  }

  (low, high)
}

fn parse_drift(text: Str) -> DriftSeconds {
  if text.strip_suffix("s")?.to_float() is some(number) and DriftSeconds.of(number) is some(drift) {
    return drift
  }

  fail expected("a drift of at least {fader.min_drift_seconds}s, such as `20s`", text)
}

fn parse_pan(text: Str) -> Pan {
  if text.to_float() is some(number) and Pan.of(number) is some(pan) { return pan }
  fail expected("a pan from -1 (left) to 1 (right)", text)
}

fn set_once<T>(edit setting: T?, name: Str, take value: T) {
  if setting is not none { fail Mistake { reason: "the {name} is given twice" } }
  setting = value
}

fn expected(wanted: Str, found: Str) -> Mistake {
  shown = if found.is_empty() { "nothing" } else { "`{found}`" }
  Mistake { reason: "expected {wanted}, but found {shown}" }
}

fn missing(wanted: Str) -> Invalid { Invalid { line: none, reason: "the scene needs {wanted}" } }
