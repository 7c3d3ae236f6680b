// Handles one connection: it reads each line, and sends the reply.
import error
import net
import tasks
import server/listener
import ./refusal { Refusal }
import ./screens
import ./session { Reply, Session }

const max_line_size = 64 << 10
const too_idle = "the connection was idle for too long"

pub const options: listener.Options = listener.Options {
  idle_timeout: 1h,  // An analyst may think for a while.
  request_read_timeout: 5m,
  shutdown_timeout: 4s,
  files_per_connection: 0,
  memory_per_connection: 8 << 20,  // A full batch of losses takes about this much.
  limits: tasks.Limits { cpu: :per_slice(10s), memory: 256 << 20 },
}

pub fn handle_connection(edit connection: listener.Connection) {
  // A line that has no line ending is never carried out, since it may have a cut amount.
  claim before Session.respond(_, line) {
    any listener.Connection.read_line returned whole { line == whole.utf8_lossy() }
  }

  var session = Session()
  while not session.is_over {
    connection.mark_idle()  // A shutdown doesn't wait for a connection that is between commands.
    line = connection.read_line(max_line_size) catch reason {
      if reason is not :closed | :idle { fail reason }
      dropped = what_is_dropped(session, connection.buffered()) else fail reason
      why = if reason is :idle { "{too_idle}, and {dropped}" } else { "{dropped}" }
      return connection.send(screens.closing(why))
    }

    reply = session.respond(line.utf8_lossy()) catch e {
      match e {
        Refusal(refusal) => Reply.whole(screens.refused(refusal))
        error.Error(failure) => return connection.send(report_failed_save(failure))
      }
    }

    match reply {
      :nothing => {}
      :whole(text) => connection.send(text)
      :in_pages => send_pages(edit connection, edit session)
    }
  }
}

fn send_pages(edit connection: listener.Connection, edit session: Session) {
  while session.next_page() is some(page) {
    connection.send(page)
    _ = tasks.yield_now()  // A fast reader wouldn't otherwise let anyone else be answered.
  }
}

// What a client leaves undone if it sends no more, when this much hasn't been read.
fn what_is_dropped(session: Session, unread: [u8]) -> Str? {
  if session.is_in_batch() { return screens.unfinished_batch }
  if unread.trim().is_empty() { none } else { screens.unfinished_line }
}

fn report_failed_save(failure: error.Error) -> Text {
  Log.line("can't save a change: {failure}")
  outcome = if failure.had_no_effect() { "wasn't saved" } else { "may not have been saved" }
  "ERR down: the change {outcome}\n"
}

pub fn send_goodbye(socket: net.Conn, reason: listener.EndReason) {
  why = match reason {
    :full => "the server is full"
    :idle => too_idle
    :draining => "the server is stopping"
    :too_long => "the line is too long"
    :stopped(_) | :closed | :aborted => return
  }

  _ = Net.write(socket, screens.closing(why))
}
