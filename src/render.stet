// Turns a scene into a normalized WAV file. It plays the loop once to measure it, and again to
// write it, so that hours of sound never have to be held in memory.
import ./loudness { Measurement }
import ./overlay { are_cues_of }
import ./playback { Playback, cues_of, is_range_of, keeps_its_share, mix_at, stays_within }
import ./repeater { Repeater }
import ./report { Report }
import ./scene { Scene }
import ./wav { Passes }

// Repeating a pass from memory is far quicker than playing it again. This many frames take 240 MB,
// and last over five minutes at 48000 Hz.
const max_kept_frames = 15_000_000

// Gives the file to `add` a piece at a time. With no ports, it depends on nothing but the scene and
// the number of passes.
pub fn render<E>(scene: Scene, passes: Passes = 1, add: fn([u8]) fails E) -> Report fails E
    uses nothing {
  require passes <= scene.format.max_passes()
  claim before wav.write(format, _, _) {
    format.frames == passes * scene.format.frames and format.rate == scene.format.rate
  }

  claim if succeeds { wav.write returned _ and wav.write.calls.size == 1 }

  // Each frame of the file is the scene's own at that position in the first pass, times one master
  // gain. So every pass is the same, and nothing fades, lags or is skipped on the way to the file.
  claim Measurement.normalize.calls.size <= 1
  claim before wav.frame_bytes(frame) {
    last Measurement.normalize returned master
      and mix_at(scene, wav.frame_bytes.calls.size % scene.format.frames) is some(mix)
      and identical(frame, mix * master.factor())
  }

  // No sample in the file is above -1 dBFS.
  claim before wav.frame_bytes(frame) {
    -29_204 <= wav.to_pcm(frame.left) <= 29_204 and -29_204 <= wav.to_pcm(frame.right) <= 29_204
  }

  // The report is of this scene, and has each bed's range over the whole loop.
  claim if succeeds {
    identical(result.scene, scene)
      and result.passes == passes
      and result.faders.size == scene.beds.size
  }

  claim if succeeds {
    every bed, fader in result.faders { is_range_of(fader, scene, bed, scene.format.frames) }
  }

  // A drift that's longer than the loop doesn't pump: that range is within its share of the swell.
  claim if succeeds {
    every bed, fader in result.faders { keeps_its_share(fader, scene, bed) }
  }

  // It has the cues that were played, and each of the scene's sounds has its own.
  claim if succeeds {
    cues_of(scene) is some(cues) and identical(result.cues, cues) and are_cues_of(cues, scene)
  }

  // It gives the normalization that the file was written with, which aimed at the scene's target.
  claim before Measurement.normalize(_, target, _) { target == scene.loudness }
  claim if succeeds {
    last Measurement.normalize returned master and identical(result.normalization, master)
  }

  // Starting a playback means measuring each surf bed, so that's only done once.
  start = Playback.new(scene)
  var trial = copy start
  measured = loudness.measure(scene.format, () => trial.next())

  // The trial has played every frame that will be written, so its peak bounds them all.
  prove identical(trial.scene, scene)
  prove trial.count >= scene.format.frames

  normalization = measured.normalize(scene.loudness, trial.peak)
  factor = normalization.factor()

  prove stays_within(trial.peak, scene, scene.format.frames)

  var repeater =
    Repeater.new(start, keeps_pass: passes > 1 and scene.format.frames <= max_kept_frames)
  wav.write(scene.format.repeated(passes), position => {
    invariant identical(repeater.playing.scene, scene) and repeater.count == position

    mix = repeater.next()
    prove mix.left.abs() <= trial.peak and mix.right.abs() <= trial.peak
    prove (mix.left * factor).abs() <= 0.89126 and (mix.right * factor).abs() <= 0.89126
    mix * factor
  }, add)

  playing = repeater.whole_pass()
  Report {
    scene,
    passes,
    faders: playing.faders(),
    cues: playing.cues(),
    normalization,
    peak: wav.to_pcm(playing.peak * factor),
  }
}
