// Handles one connection. Nothing is answered or announced until it's safely on disk.
import cores
import error
import net
import tasks
import server/listener
import server/rules
import ./commands
import ./notices { Board }
import ./protocol { Command }
import ./queries
import ./refusal { Refusal }
import ./state { database }

const max_line_size = 1_024
const filing_batch = 4_000  // Each takes up to two rows, and a change should keep to about 10,000.

// A device may be silent for a whole night. TCP's keepalive drops one that has died.
pub const options: listener.Options = listener.Options {
  idle_timeout: forever,
  read_timeout: 30s,
  shutdown_timeout: 4s,
}

pub fn handle_connection(edit connection: listener.Connection) {
  var board = Board()
  loop {
    line = next_line(edit connection, edit board)
    reply = respond(edit board, line) catch e {
      match e {
        // The client may be speaking another protocol, so its later lines mustn't be run.
        Refusal(:unknown) => return connection.send("ERR unknown\n")
        Refusal(:damaged) => {
          Log.line("can't carry out a request, because the data folder is damaged")
          return connection.send("ERR damaged\n")
        }
        Refusal(reason) => "ERR {reason.name}"
        // Nor may later lines overtake one that wasn't saved, such as a failed check.
        error.Error(failure) => {
          Log.line("can't save a change: {failure}")
          return connection.send("ERR down\n")
        }
        listener.EndReason(reason) => fail reason
      }
    }

    // The reply mustn't wait for later requests. A crash would lose it after they were saved, and
    // a check that's then sent again would confirm the readings that followed it.
    connection.send("{reply}\n")
    connection.flush()
  }
}

// Waits for a request, and meanwhile keeps the client's notices up to date. A slow client skips
// ahead to the latest ones, so it holds nobody up.
fn next_line(edit connection: listener.Connection, edit board: Board) -> List<u8> {
  while board.follows_any() {
    (news, revision) = look(edit board)
    connection.send(news)
    change = database.watch(state => state.revision != revision) catch failure {
      Log.line("can't watch for changes: {failure}")
      fail listener.EndReason.aborted
    }

    connection.mark_idle()
    return connection.read_line_or(max_line_size, change.key, () => change.is_due()) else continue
  }

  connection.mark_idle()
  connection.read_line(max_line_size)
}

// Forecasting a large rack's shortages is slow, and mustn't hold up the gauges and stations.
fn look(edit board: Board) -> (Text, Int) {
  state = database.state()
  standing = cores.compute(() => board.standing(state)) else fail listener.EndReason.aborted
  (board.update(standing), state.revision)
}

// The protocol has no message for the end of a connection.
pub fn send_goodbye(_socket: net.Conn, _reason: listener.EndReason) {}

fn respond(edit board: Board, line: [u8]) -> Text {
  match protocol.parse(line) {
    :command(command) => {
      reply = carry_out(command)
      if command is :ready(station) { board.follow(:station(station)) }
      reply
    }
    :query(query) => {
      // Listing millions of suspects takes longer than a connection may hold the core.
      state = database.state()
      cores.compute(() => queries.run(state, query)) else fail listener.EndReason.aborted
    }
    :watch(topic) => {
      board.follow(topic)
      "OK"
    }
  }
}

// The store stops the task that reads a damaged record, so each change gets one of its own.
fn carry_out(command: Command) -> Text {
  tasks.isolated(() => save(command)) catch tasks.StopReport(stop) {
    if stop.code == tasks.damaged_row_code and not stop.had_side_effect { fail Refusal.damaged }
    fail listener.EndReason.aborted
  }
}

fn save(command: Command) -> Text {
  database.change(rules.no_caller(), (state, tx) => {
    reply = commands.run(edit state, command)
    if must_work_when_full(command) { tx.allow_when_full() }
    if does_filing(command) { state.gearboxes.file(filing_batch) }
    reply
  })
}

// Sets can still be released when the disk is nearly full, so a failed check has to be saved too.
// A removal adds a record, but has to work then all the same, to clear a jam.
fn must_work_when_full(command: Command) -> Bool { command is :check(_, _) | :remove(_) }

// Only a small change can be saved on a full disk, so the other requests do the filing.
fn does_filing(command: Command) -> Bool { not must_work_when_full(command) }
