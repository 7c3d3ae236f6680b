// Handles one connection: it reads each line, and sends the reply.
import error
import net
import tasks
import server/listener
import ./refusal { Refusal }
import ./screens
import ./session { Session }

const max_line_size = 64 << 10

pub const options: listener.Options = listener.Options {
  idle_timeout: 1h,  // An analyst may think for a while.
  request_read_timeout: 5m,
  shutdown_timeout: 4s,
  files_per_connection: 0,
  memory_per_connection: 8 << 20,  // A full batch of losses takes about this much.
  limits: tasks.Limits { cpu: :per_slice(10s), memory: 256 << 20 },
}

pub fn handle_connection(edit connection: listener.Connection) {
  // A line that has no line ending is never carried out, since it may have a cut amount.
  claim before Session.respond(_, line) {
    any listener.Connection.read_line returned whole { line == whole.utf8_lossy() }
  }

  var session = Session()
  while not session.is_over {
    connection.mark_idle()  // A shutdown doesn't wait for a connection that is between commands.
    line = connection.read_line(max_line_size).utf8_lossy()
    reply = session.respond(line) catch e {
      match e {
        Refusal(refusal) => screens.refused(refusal)
        error.Error(failure) => return connection.send(report_failed_save(failure))
      }
    }

    if not reply.is_empty() { connection.send(reply) }
    while session.next_page() is some(page) {
      connection.send(page)
      _ = tasks.yield_now()  // A fast reader wouldn't otherwise let anyone else be answered.
    }
  }
}

fn report_failed_save(failure: error.Error) -> Text {
  Log.line("can't save a change: {failure}")
  outcome = if failure.had_no_effect() { "wasn't saved" } else { "may not have been saved" }
  "ERR down: the change {outcome}\n"
}

pub fn send_goodbye(socket: net.Conn, reason: listener.EndReason) {
  why = match reason {
    :full => "the server is full"
    :idle => "the connection was idle for too long"
    :draining => "the server is stopping"
    :too_long => "the line is too long"
    :stopped(_) | :closed | :aborted => return
  }

  _ = Net.write(socket, "ERR closing: {why}\n")
}
