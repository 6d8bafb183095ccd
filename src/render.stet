// Turns a scene into a normalized WAV file. It plays the loop twice, once to measure it and once
// to write it, so that hours of sound never have to be held in memory.
import ./fader { amplitude }
import ./loudness
import ./mixer { Mixer }
import ./report { Report }
import ./scene { Scene }
import ./wav

// Passes the file to `add` a piece at a time. With no ports, it depends on nothing but the scene.
pub fn render<E>(scene: Scene, add: fn([u8]) fails E) -> Report fails E uses nothing {
  claim before wav.write(format, _, _) { format == scene.format }
  claim if succeeds { wav.write returned _ and wav.write.calls.size == 1 }

  var trial = Mixer.new(scene)
  measured = loudness.measure(scene.format, () => trial.next())
  normalization = measured.normalize(scene.loudness)
  factor = match normalization {
    :on_target(gain) | :held_by_peak(gain, _) => amplitude(gain)
    :silent => 0.0
  }

  var playing = Mixer.new(scene), peak = 0.0
  wav.write(scene.format, () => {
    frame = playing.next() * factor
    peak = max(peak, frame.peak())
    frame
  }, add)

  Report { scene, faders: playing.faders(), normalization, peak: wav.to_pcm(peak) }
}
