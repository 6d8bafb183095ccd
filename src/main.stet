// soundscape SCENE --out FILE [--seed N] [--passes N]
import cli
import file_details { open_regular_file }
import file_trees
import io
import system
import ./leftovers
import ./recording { Recording }
import ./render { render }
import ./report { Report }
import ./scene { Invalid, Scene }
import ./wav { Format, Passes }
import ./wav_reader { Problem }

// Mixes a scene's rain, wind, surf and recordings into a WAV file that loops without a seam.
data Options {
  scene: cli.File,     // the scene file to read
  out: cli.File,       // the WAV file to save
  seed: u64?,          // use this seed in place of the scene's
  passes: Passes = 1,  // save the loop N times, back to back
}

Options is cli.Cli {
  scene as "SCENE", out as "-o --out FILE", seed as "--seed N", passes as "--passes N"
}

type OutputIsScene {}
type SceneIsUnfinished {}
type TooManyPasses { most: Int }

// The recording that's named on this line of the scene can't be played.
type Unusable { line: Int, reason: Text }

// The one save that's checked below, with its clearing of leftovers, is all that changes any file.
claim never uses files except [files.read, save_loop]

// Saves the loop and prints its report. Whatever fails, the output is the old file or the new one.
fn save_loop(options: Options) {
  claim never uses files except [files.read, leftovers.remove_for, io.save_with]
  claim before io.save_with(out, _, _) { io.is_same_file(options.scene.path(), out) returned false }

  // Nor is the output any of the recordings that were opened.
  claim before io.save_with(out, _, _) {
    every open_regular_file(recording) returned _ { io.is_same_file(recording, out) returned false }
  }

  // A save also removes what an interrupted one left, so no file that was read is named like that.
  claim before io.save_with(_, _, _) {
    (every io.read_text(path, _) returned _ { is_named_unfinished(path) returned false })
      and every open_regular_file(path) returned _ { is_named_unfinished(path) returned false }
  }

  // Leftovers are only cleared for the output, once the scene and its recordings have passed that.
  claim before leftovers.remove_for(out) {
    out == options.out.path()
      and is_named_unfinished(options.scene.path()) returned false
      and scene.parse returned _
      and every open_regular_file(path) returned _ { is_named_unfinished(path) returned false }
  }

  claim if succeeds { fill_file returned _ and fill_file.calls.size == 1 }

  // What's rendered is the scene in the file that was named, with nothing but its seed replaced.
  claim before render(played, _, _) {
    any io.read_text(path, _) returned text {
      path == options.scene.path()
        and last scene.parse(text, _) returned written
        and identical(played, Scene { ..written, seed: options.seed else written.seed })
    }
  }

  // It has the passes that were asked for, which are refused just when a WAV file can't hold them.
  claim before fill_file(_, passes, _) { passes == options.passes }
  claim before io.save_with(_, _, _) {
    last scene.parse returned written and fits_in_wav(written.format.frames * options.passes)
  }

  claim if fails TooManyPasses(_) {
    last scene.parse returned written and not fits_in_wav(written.format.frames * options.passes)
  }

  claim if succeeds {
    last render returned report and io.printed() == report.text().bytes
  }

  if is_named_unfinished(options.scene.path()) { fail SceneIsUnfinished {} }

  var wanted = scene.parse(io.read_text(options.scene.path()), (name, line) => {
    load_recording(options, name, line)
  })

  if options.seed is some(seed) { wanted.seed = seed }
  if io.is_same_file(options.scene.path(), options.out.path()) { fail OutputIsScene {} }

  most = wanted.format.max_passes()
  if options.passes > most { fail TooManyPasses { most } }

  // This comes first, as the new file may need the room.
  leftovers.remove_for(options.out.path())

  // The report is printed before the new file takes the old one's place, as that can't be undone.
  io.save_with(
    options.out.path(),
    add => io.write_stdout(fill_file(wanted, options.passes, add).text()),
  )
}

// The header has 32 bits for the size of all that comes after its first 8 bytes.
spec fn fits_in_wav(frames: Int) -> Bool { 36 + 4 * frames <= 0xffff_ffff }

fn load_recording(options: Options, name: Str, line: Int) -> Recording {
  path = locate(options.scene, name)
  {
    file = open_regular_file(path)
    if io.is_same_file(path, options.out.path()) {
      fail Unusable { line, reason: "--out is `{name}`, which would be overwritten" }
    }

    if is_named_unfinished(path) {
      fail Unusable {
        line,
        reason: "`{name}` is an unfinished save, which would be removed, so rename it",
      }
    }

    wav_reader.read((at, size) => file.read_exact(at, size))
  } catch failure {
    match failure {
      Unusable(unusable) => fail unusable
      io.Error(error) => fail Unusable { line, reason: "{error}" }
      Problem(:too_long) => fail Invalid { line, reason: "`{name}` {Problem.too_long.reason}" }
      Problem(problem) => fail Unusable { line, reason: "`{name}` {problem.reason}" }
    }
  }
}

// Says whether the file, past any links, has a name like that of an interrupted save's hidden file.
fn is_named_unfinished(path: Path) -> Bool {
  // A pipe has no name. Nor has a file that's missing, which is reported when it's read.
  real_path = io.real_path(path) catch io.Error { reason: :missing, .. } { return false }
  real_path.cut_last('/').1 is some(name) and file_trees.is_unfinished(name)
}

// A scene may name a recording anywhere, as in `../thunder.wav`. The path is only ever read.
fn locate(scene_file: cli.File, name: Str) -> Path {
  folder = scene_file.setting().parent_folder()
  system.any_path(if name.starts_with("/") { name } else { "{folder}/{name}" })
}

// Renders the loop into the file that's being saved, and follows its bytes for the proof.
fn fill_file(wanted: Scene, passes: Passes, add: fn([u8]) fails io.Error) -> Report {
  claim if succeeds { result.passes == passes }

  var file: ProofOnly<List<u8>> = proof_only([])
  report = render(wanted, passes, bytes => {
    add(bytes)
    file = extended(file, bytes)
  })

  holds_whole_loop(file, wanted.format.repeated(passes))
  report
}

fn extended(file: ProofOnly<List<u8>>, bytes: [u8]) -> ProofOnly<List<u8>> {
  proof_only(file + bytes)
}

// The file is a 44-byte header and exactly the frames that were asked for, and the header says so.
fn holds_whole_loop(file: ProofOnly<List<u8>>, format: Format) {
  proved require file.size == 44 + 4 * format.frames
  proved require little_endian(file[4..8]) == file.size - 8
  proved require little_endian(file[24..28]) == format.rate
  proved require little_endian(file[40..44]) == 4 * format.frames
}

fn complain(exit_code: u8, message: Str) -> u8 {
  io.report(exit_code, "soundscape: {system.unquoted_line(message)}")
}

fn main() -> u8 {
  options = cli.read<Options>("soundscape") catch e { return cli.report(e) }
  save_loop(options) catch failure {
    return match failure {
      Invalid { line: some(line), reason } => complain(1, "line {line}: {reason}")
      Invalid { line: none, reason } => complain(1, reason)
      Unusable { line, reason } => complain(2, "line {line}: {reason}")
      OutputIsScene(_) => complain(2, "--out is the scene file, which would be overwritten")
      SceneIsUnfinished(_) => complain(
        2,
        "the scene file is named like an unfinished save, which would be removed, so rename it",
      )
      TooManyPasses { most } => complain(
        2,
        "--passes can be at most {most} for this loop, as a WAV file holds up to {wav.max_frames} samples",
      )
      io.Error(error) => complain(2, "{error}")
    }
  }

  0
}
