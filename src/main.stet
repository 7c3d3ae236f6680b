// storm-console --port N [--data DIR]
//
// A console for trying storm loss windows against layers of reinsurance. README.md has the
// commands.
import cli
import net
import semaphore
import system
import tasks
import server/listener
import server/saved_state
import ./memory
import ./state { database }
import ./talk

data Options is cli.Cli {
  port: net.Port,   // where to listen, on this machine
  data: cli.File?,  // the folder that holds the seasons (data by default)
}

// There's no sign-in, so only this machine can connect.
fn listen(port: net.Port) {
  has_listened = listener.serve(
    "127.0.0.1",
    port,
    talk.options,
    bound => Console.line("listening on 127.0.0.1:{bound}"),
    connection => talk.handle_connection(edit connection),
    talk.send_goodbye,
  )
  if not has_listened { tasks.quit(1) }
}

fn main() {
  system.private_file_modes()  // so that this machine's other users can't read what it saves
  options = cli.read<Options>("storm-console")
  folder: Path = options.data?.path() else "data"
  with saved_state.Store = database.open_in(folder), memory.Turn = semaphore.Semaphore.new(1) {
    database.upkeep().run(() => listen(options.port))
  }
}
