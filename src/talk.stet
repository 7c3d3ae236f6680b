// Handles one connection: it reads each line, and sends the reply.
import error
import net
import tasks
import server/listener
import ./protocol
import ./refusal { Refusal }
import ./screens
import ./session { Session }

const max_line_size = 64 << 10

pub const options: listener.Options = listener.Options {
  idle_timeout: 1h,  // An analyst may think for a while.
  request_read_timeout: 5m,
  shutdown_timeout: 4s,
  files_per_connection: 0,
  limits: tasks.Limits { cpu: :per_slice(10s), memory: 256 << 20 },
}

pub fn handle_connection(edit connection: listener.Connection) {
  var session = Session(), has_sent_command = false
  while not session.has_quit {
    connection.mark_idle()  // A shutdown doesn't wait for a connection that is between commands.
    line = connection.read_line(max_line_size).utf8_lossy()
    words = line.words().list()
    if words.is_empty() { continue }

    verb = protocol.parse_verb(words[0]) else {
      connection.send(screens.refused(Refusal(:unknown, "HELP lists the commands")))

      // An analyst's typo is forgiven. But a client that begins this way may be speaking another
      // protocol, so its later lines mustn't run.
      if has_sent_command { continue }
      return
    }

    has_sent_command = true
    reply = session.respond(verb, words[1..]) catch e {
      match e {
        Refusal(refusal) => screens.refused(refusal)
        error.Error(failure) => return connection.send(report_failed_save(failure))
      }
    }

    connection.send(reply)
  }
}

fn report_failed_save(failure: error.Error) -> Text {
  Log.line("can't save a change: {failure}")
  outcome = if failure.had_no_effect() { "wasn't saved" } else { "may not have been saved" }
  "ERR down: the change {outcome}\n"
}

pub fn send_goodbye(socket: net.Conn, reason: listener.EndReason) {
  why = match reason {
    :full => "the server is full"
    :idle => "the connection was idle for too long"
    :draining => "the server is stopping"
    :too_long => "the line is too long"
    :stopped(_) | :closed | :aborted => return
  }

  _ = Net.write(socket, "ERR closing: {why}\n")
}
