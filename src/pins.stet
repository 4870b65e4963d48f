// Ties a path to the folder that it led to at the start. Linux doesn't report that a path has come
// to lead elsewhere, as when a folder above it is renamed or a link on the way is repointed.
import io
import system { Stat }

// The folder is kept open, or one that's made after its removal could be given its number.
pub type Pin { pub readonly path: Path, folder: io.Folder, identity: Stat }

pub data Replaced { path: Path }

pub fn Pin.new(path: Path, take folder: io.Folder) -> Pin {
  identity = folder.stat() else fail io.error(path, :missing)
  Pin { path, folder, identity }
}

// Fails unless the path still leads to its folder.
pub fn Pin.check(self) { @confirm(io.stat(@path)) }

// Opens the folder by its path, and fails if that leads to another.
pub fn Pin.open_to_read(self) -> io.Folder {
  folder = io.Folder.open_to_read(@path)
  @confirm(folder.stat())
  folder
}

fn Pin.confirm(self, found: Stat?) {
  stat = found else fail io.error(@path, :missing)
  if not stat.is_same_file(@identity) { fail Replaced { path: @path } }
}
