// All the ways that the program changes a file. The claims in main.stet say when it may.
import file_changes
import file_details
import io

// Fails if the name is taken.
pub fn save_new(path: Path, bytes: [u8]) { io.save_new(path, bytes) }

// Like `save_new`, but a piece at a time, since a log may not fit in memory. With no path, it
// writes to standard output.
pub fn save_new_or_print<E>(out: Path?, fill: fn(fn([u8]) fails io.Error) fails E | io.Error) {
  path = out else return io.with_stdout(fill)
  only_if_new = file_changes.SaveOptions { mode: 0o666, overwrite: :nothing }
  file_details.with_parent(path, (folder, name) => {
    file_changes.save_many((edit batch) => batch.stage(folder, name, only_if_new, fill))
  })
}

// Makes sure that an add's lines are on the card. There's no larger archive if nothing was new.
pub fn save_addition(path: Path, seen: file_changes.Snapshot, larger: [u8]?) {
  if larger is some(archive) {
    // If another add has saved since the snapshot, this fails, and so keeps that one's lines.
    seen.replace_if_unchanged(path, archive)
  } else {
    // The add that saved these lines may have been stopped before its rename reached the card.
    io.sync(path)
    io.sync_parent(path)
  }
}
