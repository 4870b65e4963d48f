// Ties a path to the folder that it led to at the start. Linux doesn't report that a path has come
// to lead elsewhere, as when a folder above it is renamed or a link on the way is repointed.
import file_details
import io
import system { Stat }

// The folder is kept open, or one that's made after its removal could be given its number.
pub type Pin { pub readonly path: Path, folder: io.Folder, identity: Stat }

pub data Replaced { path: Path }

pub fn Pin.new(path: Path, take folder: io.Folder) -> Pin {
  identity = folder.stat() else fail io.error(path, :missing)
  Pin { path, folder, identity }
}

// Fails unless the path still leads to its folder.
pub fn Pin.check(self) { @confirm(io.stat(@path)) }

// Opens the folder by its path, and fails if that leads to another.
pub fn Pin.open_to_read(self) -> io.Folder {
  folder = io.Folder.open_to_read(@path)
  @confirm(folder.stat())
  folder
}

fn Pin.confirm(self, found: Stat?) {
  stat = found else fail io.error(@path, :missing)
  if not stat.is_same_file(@identity) { fail Replaced { path: @path } }
}

// The calls below go through the open folder, so that they can't change one that takes its place,
// even just after the check.

pub fn Pin.stat(self, name: Str) -> Stat? { @folder.stat(@resolve(name, :follow)) }
pub fn Pin.read(self, name: Str) -> List<u8> { @folder.read(@resolve(name, :follow)) }
pub fn Pin.make_folder(self, name: Str) { @folder.make_folders(@resolve(name, :follow)) }
pub fn Pin.sync(self) { @folder.sync() }

pub fn Pin.save(self, name: Str, contents: [u8]) {
  claim if succeeds {
    any Pin.resolve(_, given, _) returned target {
      given == name and io.Folder.save(_, target, contents, _, true) returned _
    }
  }

  @folder.save(@resolve(name, :follow), contents)
}

pub fn Pin.append_lines(self, name: Str, lines: [u8], header: [u8]) {
  claim if succeeds {
    any Pin.resolve(_, given, _) returned target {
      given == name and io.Folder.append_lines(_, target, lines, header) returned _
    }
  }

  @folder.append_lines(@resolve(name, :follow), lines, header)
}

pub fn Pin.remove(self, name: Str) {
  claim if succeeds { io.Folder.remove returned _ }
  claim before io.Folder.remove(_, target, _) { Pin.resolve(_, name, _) returned target }

  @folder.remove(@resolve(name, :keep_link))
}

// An open folder follows no links, so this finds where they lead within it.
fn Pin.resolve(self, name: Str, last: file_details.LastLink) -> Text {
  target = file_details.resolve_inside_text(@path, name, last)
  @check()
  target
}
