// Takes the files from the drop folder, and writes out what they do.
import io
import ./drop_folder
import ./intake { Outcome }
import ./output { Output }

pub fn run(drop: Path, out: Output) {
  var state = out.load(), outcome = Outcome {}
  top = io.Folder.open_to_read(drop)
  for file in drop_folder.list(top) {
    match drop_folder.read(top, file) {
      :whole(version) => state.receive(file, version, edit outcome)
      :unreadable(reason) => outcome.refused.push(:bad_file(file, reason))
      :gone => {}
    }
  }

  out.publish(state, outcome)
}
