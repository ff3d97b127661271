// Handles one connection. Nothing is answered or announced until it's safely on disk.
import error
import net
import server/listener
import server/rules
import ./commands
import ./protocol
import ./refusal { Refusal }
import ./state { database }

const max_line_size = 1_024

// A device may be silent for a whole night. TCP's keepalive drops one that has died.
pub const options: listener.Options = listener.Options {
  idle_timeout: forever,
  read_timeout: 30s,
  shutdown_timeout: 4s,
}

pub fn handle_connection(edit connection: listener.Connection) {
  loop {
    connection.mark_idle()
    line = connection.read_line(max_line_size)
    reply = respond(line) catch e {
      match e {
        // The client may be speaking another protocol, so its later lines mustn't be run.
        Refusal(:unknown) => return connection.send("ERR unknown\n")
        Refusal(reason) => "ERR {reason.name}"
        // Nor may later lines overtake one that wasn't saved, such as a failed check.
        error.Error(failure) => {
          Log.line("can't save a change: {failure}")
          return connection.send("ERR down\n")
        }
      }
    }

    connection.send("{reply}\n")
  }
}

// The protocol has no message for the end of a connection.
pub fn send_goodbye(_socket: net.Conn, _reason: listener.EndReason) {}

fn respond(line: [u8]) -> Text {
  match protocol.parse(line) {
    :command(command) =>
      database.change(rules.no_caller(), (state, _) => commands.run(edit state, command))
  }
}
