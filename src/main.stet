// core-intake DROP OUT
//
// Watches the rigs' folders below DROP for tablet files, and keeps a table for each hole and a log
// of refusals in OUT.
import cli
import io
import sockets
import tasks
import ./intake
import ./output { Output }
import ./watcher

// Works out core recovery and RQD from the logging tablets' files as they land.
data Options {
  drop: cli.File,  // the folder that holds each rig's drop folder
  out: cli.File,   // where to keep the holes' tables and the log of refusals
}

Options is cli.Cli { drop as "DROP", out as "OUT" }

fn serve(drop: Path, out: Path) -> u8 {
  // Otherwise the tables would be taken for tablet files, or be saved over them.
  tables = output.tables_in(out)
  if io.is_within(tables, drop) or io.is_within(drop, tables) {
    return io.report(2, "core-intake: the tables in OUT/holes have to be apart from DROP")
  }

  // The system releases the lock however this process ends, so it's never left stale.
  io.make_folders(out)
  _lock = io.lock("{out}/", 0s) catch io.Error { reason: :busy, .. } {
    return io.report(1, "core-intake: another watcher is using {out.display()}")
  }

  watcher.run(drop, Output.new(out)) catch intake.Damaged(e) {
    return io.report(1, "core-intake: ledger.json is damaged: {e.reason}")
  }

  0
}

fn main() -> u8 {
  options = cli.read<Options>("core-intake") catch e { return cli.report(e) }
  (exit_code, received) = sockets.until_signal([:int, :term, :hup], 30s, () => {
    serve(options.drop.path(), options.out.path()) catch e {
      // A signal also makes file calls fail, which isn't worth reporting.
      if e.reason is :canceled and tasks.is_canceled() {
        0
      } else {
        io.report(1, "core-intake: {e}")
      }
    }
  })

  if received is some(signal) { Signals.exit_with_signal(signal) }
  exit_code
}
