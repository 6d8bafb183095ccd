// Removes the hidden files that interrupted saves of the output have left.
//
// A save does that itself, but misses those of runs that were saving beside another. The library's
// `remove_temps` finds them all, but it would need the right to edit any folder, and it also
// removes files with names like `tmp-…`, which might be a scene or a recording.
import file_details
import file_trees
import io
import system { Disk, OpenFile }
import unix { FileControl, FileInfo }

// A save holds a lock on this byte of its hidden file until it ends or is killed.
const lock_offset = 1 << 62

// A hidden file only has room for the start of a long name, which is at least this many bytes.
const min_cut_name = 200

// It leaves whatever it can't find or remove, since that needn't stop a save.
pub fn remove_for(out: Path) {
  claim never uses files except [files.read, remove_if_abandoned]
  claim before remove_if_abandoned(_, name) { file_trees.is_unfinished(name) }

  // A save goes through a link, and so does its hidden file.
  target = file_details.resolve_link(out) catch _ { return }
  own_name = target.name() else return
  names = io.list_names(target.parent() else ".") catch _ { return }

  // The program's limits let it change the output's own hidden files through this, and no others.
  :ok(folder) = FileInfo.open_parent(target, :manage) else return
  for listed in names {
    name = system.raw_name_bytes(listed)
    if file_trees.is_unfinished(name) and is_named_after(name, own_name.bytes) {
      remove_if_abandoned(folder, name)
    }
  }
}

// A hidden file's name is `.NAME.HASH.saving~`, with a number after the hash if that was taken.
fn is_named_after(hidden: [u8], own_name: [u8]) -> Bool {
  rest = hidden.strip_prefix(".")?.strip_suffix(".saving~") else return false
  (name, _) = rest.cut_last('.')
  name == own_name or (name.size >= min_cut_name and own_name.starts_with(name))
}

fn remove_if_abandoned(folder: OpenFile, name: [u8]) {
  claim never uses files except [files.read, Disk.open, Disk.lock, FileControl.remove_in]
  claim before FileControl.remove_in(_, removed) { removed == name and Disk.lock returned :done }

  :ok(file) = Disk.open(folder.entry(name), :write, :default) else return
  :done = Disk.lock(file, lock_offset, 1, :exclusive) else return

  // Before the lock was taken, its save may have finished, and another taken the name.
  :ok(locked) = FileInfo.stat_of(file) else return
  :ok(named) = FileInfo.stat(folder.entry(name), false) else return
  if named.is_same_file(locked) { _ = FileControl.remove_in(folder, name) }
}
