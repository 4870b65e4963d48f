// core-intake DROP OUT
//
// Watches the rigs' folders below DROP for tablet files, and keeps a table for each hole and a log
// of refusals in OUT.
import cli
import io
import sockets
import tasks
import ./ledger_file
import ./output { Output }
import ./pins { Pin, Replaced }
import ./watcher

// How often to check that the folders haven't been replaced.
const check_time = 1s

// Works out core recovery and RQD from the logging tablets' files as they land.
data Options {
  drop: cli.File,  // the folder that holds each rig's drop folder
  out: cli.File,   // where to keep the holes' tables and the log of refusals
}

Options is cli.Cli { drop as "DROP", out as "OUT" }

fn serve(drop: Path, out: Path) -> u8 {
  // Otherwise the tables would be taken for tablet files, or be saved over them.
  tables = output.tables_in(out)
  if io.is_within(tables, drop) or io.is_within(drop, tables) {
    return io.report(2, "core-intake: the tables in OUT/holes have to be apart from DROP")
  }

  // The system releases the lock however this process ends, so it's never left stale.
  out_folder = io.Folder.open_or_create(out)
  _lock = out_folder.lock(0s) catch io.Error { reason: :busy, .. } {
    return io.report(1, "core-intake: another watcher is using {out.display()}")
  }

  out_pin = Pin.new(out, out_folder)
  drop_pin = Pin.new(drop, io.Folder.open_to_read(drop))
  tasks.cancel_when(
    () => watcher.run(drop_pin, Output.new(out_pin)),
    () => quit_once_replaced(drop_pin, out_pin),
  )

  0
}

// This doesn't wait for the watcher, which may be held up, and can be killed at any point.
fn quit_once_replaced(drop: Pin, out: Pin) {
  while tasks.sleep(check_time) is :woke {
    {
      drop.check()
      out.check()
    } catch e {
      if tasks.is_canceled() { return }
      match e {
        Replaced(replaced) => tasks.quit(report_replaced(replaced))
        io.Error(error) => tasks.quit(report_error(error))
      }
    }
  }
}

fn report_replaced(e: Replaced) -> u8 {
  path = e.path.display()
  io.report(1, "core-intake: {path} is no longer the folder that the watcher started with")
}

fn report_error(e: io.Error) -> u8 { io.report(1, "core-intake: {e}") }

fn main() -> u8 {
  options = cli.read<Options>("core-intake") catch e { return cli.report(e) }
  (exit_code, received) = sockets.until_signal([:int, :term, :hup], 30s, () => {
    serve(options.drop.path(), options.out.path()) catch e {
      match e {
        ledger_file.Damaged(damage) =>
          io.report(1, "core-intake: ledger.json is damaged: {damage.reason}")
        Replaced(replaced) => report_replaced(replaced)
        // A signal also makes file calls fail, which isn't worth reporting.
        io.Error(error) if error.reason is :canceled and tasks.is_canceled() => 0
        io.Error(error) => report_error(error)
      }
    }
  })

  if received is some(signal) { Signals.exit_with_signal(signal) }
  exit_code
}
