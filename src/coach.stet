// Serves the coach, over TCP. A command is one line, and its reply is `OK n` followed by n lines,
// or `ERR` and a reason.
import net
import server/listener
import ./pages
import ./state { database }

const max_line_size = 1_024

pub const options: listener.Options = listener.Options {
  idle_timeout: 30m,  // A coach leaves the connection open between laps.
  shutdown_timeout: 4s,
}

type Command = walks

pub fn handle_connection(edit connection: listener.Connection) {
  loop {
    connection.mark_idle()  // A shutdown doesn't wait for a connection that is between commands.
    line = connection.read_line(max_line_size)
    if line.trim().is_empty() { continue }

    // The client may be speaking another protocol, so its later lines mustn't run as commands.
    command = parse_command(line) else return connection.send("ERR unknown command\n")
    page = run(command)
    connection.send("OK {page.count("\n")}\n{page}")
  }
}

pub fn send_goodbye(socket: net.Conn, reason: listener.EndReason) {
  match reason {
    :full => _ = Net.write(socket, "ERR busy\n")
    :too_long => _ = Net.write(socket, "ERR line too long\n")
    :draining | :idle | :stopped(_) | :closed | :aborted => {}
  }
}

fn parse_command(line: [u8]) -> Command? {
  text = (try line.utf8()).lower_ascii()
  match text.words().list() {
    ["walks"] => :walks
    else => none
  }
}

fn run(command: Command) -> Text {
  match command {
    :walks => pages.walks(database.state().walks.all().to_list())
  }
}
