// Serves the coach, over TCP. A command is one line, and its reply is `OK n` followed by n lines,
// or `ERR` and a reason.
import cores
import error
import net
import server/listener
import server/rules
import server/saved_state
import server/store
import ./analysis { Analysis, analyze }
import ./figures { Terms }
import ./pages
import ./reports { LapNumber, WalkName }
import ./state { database, State }
import ./stride_list
import ./summary
import ./verdicts { Kind, Limit }

const max_line_size = 1_024

pub const options: listener.Options = listener.Options {
  idle_timeout: 30m,  // A coach leaves the connection open between laps.
  shutdown_timeout: 4s,
}

type Command = walks | show(WalkName, Page, Limit?) | bad_limit | delete(WalkName)
type Page = report | laps | paces | runs | strides(stride_list.Filter)

table Rejection | message: Str {
  missing       | "no such walk"
  bad_limit     | "bad limit"
  busy          | "busy"
}

pub fn handle_connection(edit connection: listener.Connection) {
  loop {
    connection.mark_idle()  // A shutdown doesn't wait for a connection that is between commands.
    line = connection.read_line(max_line_size)
    if line.trim().is_empty() { continue }

    // The client may be speaking another protocol, so its later lines mustn't run as commands.
    command = parse_command(line) else return connection.send("ERR unknown command\n")
    connection.send(respond(command))
  }
}

pub fn send_goodbye(socket: net.Conn, reason: listener.EndReason) {
  match reason {
    :full => _ = Net.write(socket, "ERR busy\n")
    :too_long => _ = Net.write(socket, "ERR line too long\n")
    :draining | :idle | :stopped(_) | :closed | :aborted => {}
  }
}

fn parse_command(line: [u8]) -> Command? {
  text = (try line.utf8()).lower_ascii()
  words = text.words().list()
  match words {
    ["walks"] => :walks
    ["delete", name] => :delete(try WalkName.of(name))
    [page, name, ..] => parse_show(page, try WalkName.of(name), words[2..])
    else => none
  }
}

// `rest` has the words after the walk's name, which may itself be "over".
fn parse_show(page_name: Str, walk: WalkName, rest: [Str]) -> Command? {
  ["over", word] =
    rest.last_items(2) else return :show(walk, try parse_page(page_name, rest, :plain), none)
  page = try parse_page(page_name, rest[..rest.size - 2], :with_limit)
  limit = parse_limit(word) else return :bad_limit
  :show(walk, page, limit)
}

fn parse_limit(word: Str) -> Limit? { Limit.of(try word.parse_digits(10)) }

fn parse_page(name: Str, words: [Str], terms: Terms) -> Page? {
  match (name, words) {
    ("report", []) => :report
    ("laps", []) => :laps
    ("paces", []) => :paces
    ("runs", []) => :runs
    ("strides", _) => :strides(try parse_filter(words, terms))
    else => none
  }
}

fn parse_filter(words: [Str], terms: Terms) -> stride_list.Filter? {
  kind = Kind.all.first_where(named => words.first() == terms.word_for(named))
  match words[if kind is none { 0 } else { 1 }..] {
    [] => stride_list.Filter { kind }
    [lap] => stride_list.Filter { kind, lap: try LapNumber.of(try lap.parse_digits(10)) }
    else => none
  }
}

fn respond(command: Command) -> Text {
  page = run(command) catch e {
    match e {
      Rejection(rejection) => return "ERR {rejection.message}\n"
      error.Error(failure) => {
        Log.line("can't answer the coach: {failure}")
        return "ERR down\n"
      }
    }
  }

  "OK {page.count("\n")}\n{page}"
}

fn run(command: Command) -> Text {
  // Only DELETE changes anything, and it deletes just the walk that it names.
  claim if command is not :delete(_) { saved_state.Database.change never called }
  claim before State.delete(_, name) { command == :delete(name) }

  match command {
    :walks => pages.walk_list(database.state().walks.all().to_list())
    :show(name, page, limit) => {
      log = store.read_state(database.state(), state => state.log(name)) else fail Rejection.missing

      // This runs on another thread, since a clock check that's kept waiting is less exact.
      cores.compute(() => render(analyze(log), page, limit)) else fail Rejection.busy
    }
    :bad_limit => fail Rejection.bad_limit
    :delete(name) => {
      was_there = database.change(rules.no_caller(), (state, _) => state.delete(name))
      if was_there { "" } else { fail Rejection.missing }
    }
  }
}

fn render(take analysis: Analysis, page: Page, over: Limit?) -> Text {
  if over is some(limit) { analysis = analysis.over(limit) }
  match page {
    :report => summary.page(analysis)
    :laps => pages.lap_list(analysis)
    :paces => pages.pace_list(analysis)
    :runs => pages.run_list(analysis)
    :strides(filter) => stride_list.page(analysis, filter)
  }
}
