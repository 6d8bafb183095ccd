// Reads a scene file. README.md describes the format.
import big { Integer }
import decimal
import ./fader { Decibels, DriftSeconds, Swell }
import ./recording { Recording }
import ./resample { resampled }
import ./scatter { Times, max_times }
import ./sound { Level, Sound, Timing }
import ./wav { Format, FrameCount, Rate }

// Loudness can't be measured near -70 LUFS, where the standard stops counting a sound at all.
const min_loudness = -60.0

pub type Lufs = F64 where min_loudness <= it <= 0.0
pub type Pan = F64 where -1.0 <= it <= 1.0
pub type Kind = rain | wind | surf

pub data Bed { kind: Kind, swell: Swell, drift: DriftSeconds, pan: Pan = 0.0 }

pub data Scene {
  format: Format,
  loudness: Lufs = -23.0,
  seed: u64 = 0,
  beds: List<Bed>,
  sounds: List<Sound> = [],
} where not beds.is_empty() and sounds.all(sound => sound.fits(format.frames))

// `line` is none if the scene as a whole is at fault.
pub data Invalid { line: Int?, reason: Text }

// A mistake in one line, whose number isn't known yet.
data Mistake { reason: Text }

// A time as an exact fraction. A float would make 0.07s at 48000 Hz a fraction of a sample.
data Seconds { numerator: Integer, denominator: Integer }

// A length may be written as 6e1s. With a huge exponent, its digits would fill the memory.
const max_exponent = 999

type Length = seconds(Seconds) | samples(Int)

// A sound as its line gives it. Its time can't be counted in frames until the rate is known.
data SoundLine { line: Int, name: Text, level: Level, when: When, pan: Pan }

type When = at(Seconds) | times(Times)

// What the lines so far have given. The length can't be counted in frames until the rate is known.
type Draft {
  length: Length? = none,
  length_line: Int = 0,
  rate: Rate? = none,
  loudness: Lufs? = none,
  seed: u64? = none,
  beds: List<Bed> = [],
  sounds: List<SoundLine> = [],
}

// `load` is called once for each recording, with its name and the first line that has it.
pub fn parse<E>(text: Str, load: fn(Str, Int) -> Recording fails E) -> Scene {
  var draft = Draft {}
  for index, line in text.trim_prefix("\u{feff}").lines() {
    draft.add(line, index + 1) catch mistake {
      fail Invalid { line: index + 1, reason: mistake.reason }
    }
  }

  draft.finish(load)
}

fn Draft.add(edit self, text: Str, line: Int) {
  words = words_before_comment(text)
  name = words.first() else return
  if name == "sound" {
    @sounds.push(parse_sound(text.trim_start().trim_prefix(name), line))
    return
  }

  if Kind.from_name(name) is some(kind) {
    @beds.push(parse_bed(kind, words[1..]))
    return
  }

  value = words[1..].join(" ")
  match name {
    "length" => {
      set_once(edit @length, name, parse_length(value))
      @length_line = line
    }
    "rate" => set_once(edit @rate, name, parse_rate(value))
    "loudness" => set_once(edit @loudness, name, parse_loudness(value))
    "seed" => set_once(edit @seed, name, parse_seed(value))
    else => fail expected("length, rate, loudness, seed, rain, wind, surf or sound", name)
  }
}

fn words_before_comment(text: Str) -> List<Str> { text.cut('#').0.words().list() }

fn Draft.finish<E>(self, load: fn(Str, Int) -> Recording fails E) -> Scene {
  length = @length else fail missing("a length, such as `length 60s`")
  rate = @rate else fail missing("a sample rate, such as `rate 48000`")
  if @beds.is_empty() {
    fail missing("a bed, such as `rain level -6 swell -12..-3 drift 20s`")
  }

  frames = count_frames(length, rate) catch mistake {
    fail Invalid { line: @length_line, reason: mistake.reason }
  }

  format = Format { frames, rate }
  var scene = Scene { format, beds: @beds, sounds: load_sounds(@sounds, format, load) }
  if @loudness is some(loudness) { scene.loudness = loudness }
  if @seed is some(seed) { scene.seed = seed }
  scene
}

fn load_sounds<E>(
  lines: [SoundLine],
  format: Format,
  load: fn(Str, Int) -> Recording fails E,
) -> List<Sound> {
  var recordings = Map<Text, Frozen<Recording>>(), sounds = List<Sound>()
  for written in lines {
    SoundLine { line, name, level, when, pan } = written
    timing = when.in_loop(format)
      else fail Invalid { line, reason: "the time must be from 0 to just under the loop's length" }

    recording = recordings.get_or_insert_by(name, () => {
      Frozen.of(resampled(load(name, line), format.rate).faded())
    })

    sound = Sound { name, recording, level, timing, pan }
    if not sound.fits(format.frames) {
      needed = timing.count() * recording.size()
      fail Invalid {
        line,
        reason: "playing `{name}` {timing.how_often()} takes {needed} samples, but the loop has only {format.frames}",
      }
    }

    sounds.push(sound)
  }

  sounds
}

// Returns none for a time that's outside the loop.
fn When.in_loop(self, format: Format) -> Timing? {
  claim if self is :times(count) { result is some(:times(same)) and same == count }

  // A time is rounded down to a whole sample, and none that's inside the loop is refused.
  claim if self is :at(time) and time.denominator.value() > 0 {
    every position in 0..format.frames {
      (result is some(:at(found)) and found == position) == time.falls_in(position, format.rate)
    }
  }

  match self {
    :times(count) => Timing.times(count)
    :at(time) => {
      samples = time.numerator.mul_int(format.rate).div_rounded(time.denominator, :floor)
        else panic("the divisor is a power of ten")
      position = try samples.to_int()
      if 0 <= position < format.frames { Timing.at(position) } else { none }
    }
  }
}

spec fn Seconds.falls_in(self, sample: Int, rate: Rate) -> Bool {
  sample * @denominator.value() <= @numerator.value() * rate < (sample + 1) * @denominator.value()
}

fn count_frames(length: Length, rate: Rate) -> FrameCount {
  claim if succeeds { length.lasts(result, rate) }

  // No length that a WAV file can hold is refused.
  claim every frames: FrameCount {
    if length.lasts(frames, rate) { succeeds }
  }

  (dividend, divisor) = match length {
    :samples(count) => (Integer.from_int(count), Integer.from_int(1))
    :seconds(time) => (time.numerator.mul_int(rate), copy time.denominator)
  }

  rounded = dividend.div_rounded(divisor, :half_up) else panic("the divisor is a power of ten")
  nearest = as_frame_count(rounded) else fail Mistake {
    reason: "the length must be from 1 to {wav.max_frames} samples, the most that a WAV file holds",
  }

  if not dividend.sub(divisor.mul_int(nearest)).is_zero() {
    fail Mistake {
      reason: "the length isn't a whole number of samples at {rate} Hz. The nearest is `length {nearest} samples`",
    }
  }

  nearest
}

fn as_frame_count(number: Integer) -> FrameCount? { FrameCount.of(try number.to_int()) }

// The length is exactly this many frames.
spec fn Length.lasts(self, frames: Int, rate: Rate) -> Bool {
  match self {
    :samples(count) => frames == count
    :seconds(time) => frames * time.denominator.value() == time.numerator.value() * rate
  }
}

// Reads the pairs after a bed's kind, such as `level -6 swell -12..-3 drift 20s`, in any order.
fn parse_bed(kind: Kind, words: [Str]) -> Bed {
  var level: Decibels? = none, range: (Decibels, Decibels)? = none
  var drift: DriftSeconds? = none, pan: Pan? = none
  for pair in words.chunks(2) {
    name = pair[0]
    value = pair[1..].join("")
    match name {
      "level" => set_once(edit level, name, parse_decibels(value))
      "swell" => set_once(edit range, name, parse_range(name, value))
      "drift" => set_once(edit drift, name, parse_drift(value))
      "pan" => set_once(edit pan, name, parse_pan(value))
      else => fail expected("level, swell, drift or pan", name)
    }
  }

  (some(base), some((low, high)), some(seconds)) = (level, range, drift) else fail Mistake {
    reason: "a bed needs a level, a swell and a drift, as in `{kind.name} level -6 swell -12..-3 drift 20s`",
  }

  if not (low <= base <= high) {
    fail Mistake { reason: "the level, {base}, is outside the swell, {low}..{high}" }
  }

  Bed { kind, swell: Swell { low, level: base, high }, drift: seconds, pan: pan else 0.0 }
}

// Reads what follows `sound`, such as `"gull 2.wav" level -18..-9 times 5`.
fn parse_sound(text: Str, line: Int) -> SoundLine {
  (file, words) = split_file_name(text.trim_start())
  var level: Level? = none, time: Seconds? = none, times: Times? = none, pan: Pan? = none
  for pair in words.chunks(2) {
    name = pair[0]
    value = pair[1..].join("")
    match name {
      "level" => set_once(edit level, name, parse_level(value))
      "at" => set_once(edit time, "time", parse_time(value))
      "times" => set_once(edit times, "number of times", parse_times(value))
      "pan" => set_once(edit pan, name, parse_pan(value))
      else => fail expected("level, at, times or pan", name)
    }
  }

  when: When = match (time, times) {
    (some(seconds), none) => :at(seconds)
    (none, some(count)) => :times(count)
    (some(_), some(_)) => fail Mistake { reason: "a sound can't have both `at` and `times`" }
    (none, none) => fail incomplete_sound("either `at` or `times`")
  }

  gains = level else fail incomplete_sound("a level")
  SoundLine { line, name: file, level: gains, when, pan: pan else 0.0 }
}

// Returns the name that the text begins with, and the words after it. Quotes let it hold a space or
// a `#`.
fn split_file_name(text: Str) -> (Str, List<Str>) {
  quoted = text.strip_prefix("\"") else {
    var words = words_before_comment(text)
    if words.is_empty() { fail incomplete_sound("a file's name") }
    name = words.remove(0)
    return (name, words)
  }

  (name, some(rest)) = quoted.cut('"') else fail Mistake { reason: "the name has no closing quote" }
  if name.is_empty() { fail incomplete_sound("a file's name") }

  words = words_before_comment(rest)
  if words.first() is some(first) and rest.starts_with(first) {
    fail expected("a space after the name's closing quote", first)
  }

  (name, words)
}

fn incomplete_sound(wanted: Str) -> Mistake {
  Mistake { reason: "a sound needs {wanted}, as in `sound thunder.wav level -3 at 52.5s`" }
}

fn parse_level(text: Str) -> Level {
  if not text.contains("..") {
    gain = parse_decibels(text)
    return Level { low: gain, high: gain }
  }

  (low, high) = parse_range("level", text)
  Level { low, high }
}

fn parse_time(text: Str) -> Seconds {
  if text.strip_suffix("s") is some(number) and parse_seconds(number) is some(time) { return time }
  fail expected("a time such as `52.5s`", text)
}

fn parse_times(text: Str) -> Times {
  if text.to_int() is some(number) and Times.of(number) is some(times) { return times }
  fail expected("a number of times from 1 to {max_times}", text)
}

fn parse_length(text: Str) -> Length {
  if text.strip_suffix(" samples")?.to_int() is some(count) { return :samples(count) }
  if text.strip_suffix("s") is some(number) and parse_seconds(number) is some(time) {
    return :seconds(time)
  }

  fail expected("a length such as `60s` or `2880000 samples`", text)
}

fn parse_seconds(text: Str) -> Seconds? {
  written = try decimal.split(text)
  if written.exponent.abs() > max_exponent { return none }
  digits = try Integer.parse_decimal(written.digits())
  signed = if written.is_negative { digits.neg() } else { digits }
  ten = Integer.from_int(10)
  Seconds {
    numerator: signed.mul(ten.pow(max(written.scale(), 0))),
    denominator: ten.pow(max(-written.scale(), 0)),
  }
}

fn parse_rate(text: Str) -> Rate {
  if text.to_int() is some(number) and Rate.of(number) is some(rate) { return rate }
  fail expected("a sample rate from {wav.min_rate} to {wav.max_rate}", text)
}

fn parse_loudness(text: Str) -> Lufs {
  if text.to_float() is some(number) and Lufs.of(number) is some(lufs) { return lufs }
  fail expected("a loudness in LUFS from {min_loudness} to 0", text)
}

fn parse_seed(text: Str) -> u64 {
  text.to_u64() else fail expected("a whole number from 0 to {u64.max_value()}", text)
}

fn parse_decibels(text: Str) -> Decibels {
  if text.to_float() is some(number) and Decibels.of(number) is some(gain) { return gain }
  fail expected("decibels from {fader.min_decibels} to {fader.max_decibels}", text)
}

fn parse_range(name: Str, text: Str) -> (Decibels, Decibels) {
  (first, some(second)) = text.cut_text("..") else fail expected("a {name} such as `-12..-3`", text)
  low = parse_decibels(first)
  high = parse_decibels(second)

  // In `-3...5`, the maximum could be read as either 5 or .5.
  if second.starts_with(".") { fail expected("a {name} such as `-12..-3`", text) }
  if low > high {
    fail expected("the {name}'s minimum before its maximum", text)
  }

  (low, high)
}

fn parse_drift(text: Str) -> DriftSeconds {
  if text.strip_suffix("s")?.to_float() is some(number) and DriftSeconds.of(number) is some(drift) {
    return drift
  }

  fail expected("a drift of at least {fader.min_drift_seconds}s, such as `20s`", text)
}

fn parse_pan(text: Str) -> Pan {
  if text.to_float() is some(number) and Pan.of(number) is some(pan) { return pan }
  fail expected("a pan from -1 (left) to 1 (right)", text)
}

fn set_once<T>(edit setting: T?, name: Str, take value: T) {
  if setting is not none { fail Mistake { reason: "the {name} is given twice" } }
  setting = value
}

fn expected(wanted: Str, found: Str) -> Mistake {
  shown = if found.is_empty() { "nothing" } else { "`{found}`" }
  Mistake { reason: "expected {wanted}, but found {shown}" }
}

fn missing(wanted: Str) -> Invalid { Invalid { line: none, reason: "the scene needs {wanted}" } }
