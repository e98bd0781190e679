// Handles one connection: it signs the client in, and then answers each line.
import net
import tasks
import server/listener
import ./attendance
import ./changes { change }
import ./commands
import ./directory { Directory, User }
import ./protocol
import ./relay
import ./sessions { Session }
import ./stalls { Stalled }
import ./state { database }

const max_line_size = 4_096
const max_chaperone_silence = 2m

pub const options: listener.Options = listener.Options {
  idle_timeout: 30s,  // This is the time to sign in.
  read_timeout: 30s,
  request_read_timeout: 30s,
  write_timeout: 30s,
  shutdown_timeout: 4s,
  files_per_connection: 0,
}

pub fn handle(edit connection: listener.Connection, directory: Directory) {
  user = authenticate(edit connection, directory) else return
  visit = attendance.arrive(user) catch _ { return connection.send("ERR unavailable\n") }
  session = visit.session
  write(edit connection, session, 0, "OK {user.name} {user.role.name}\n")
  connection.idle_timeout = forever  // Most users may only listen. TCP keepalive drops a dead one.
  var sent = 0, silence = Silence { user, since: Clock.monotonic() }
  while silence.limit(() => send_notices(edit connection, session, edit sent)) {
    line = silence.limit(() => read_line_or_news(edit connection, session, sent)) else continue
    reply = commands.run(directory, visit, protocol.parse(line)) catch e {
      if e is :stopped { fail listener.EndReason.aborted }
      "ERR {e.name}"
    }

    silence.since = Clock.monotonic()

    // The notices go first, so that none from before a reply can seem to contradict it.
    _ = silence.limit(() => send_notices(edit connection, session, edit sent))
    silence.limit(() => write(edit connection, session, sent, "{reply}\n"))
  }

  connection.send("* BYE replaced\n")
}

// The time since a user's last request.
type Silence { user: User, since: MonotonicTime }

// A chaperone who has walked away or lost the network isn't present, and mustn't keep a room open
// for long. So each wait for a client goes through here. The listener's idle timeout wouldn't do,
// since it doesn't run while a client is being written to.
fn Silence.limit<T: Owned>(self, wait_for_client: fn() -> T fails listener.EndReason) -> T {
  is_chaperone =
    @user.role is :reviewer and not relay.rooms_of(database.state(), @user.name).is_empty()
  if not is_chaperone { return wait_for_client() }

  time_left = @since + max_chaperone_silence - Clock.monotonic()
  if time_left <= 0s { fail listener.EndReason.idle }
  tasks.limit_waits(time_left, wait_for_client)
}

// `sent` counts the notices that this session has been sent. Returns false if it has ended.
fn send_notices(edit connection: listener.Connection, session: Session, edit sent: Int) -> Bool {
  notices = database.state().sessions.unsent(session, sent) else return false
  if notices.is_empty() { return true }
  for notice in notices {
    write(edit connection, session, sent, "* {notice.words()}\n")
  }

  sent += notices.size

  // If the store is down, they're discarded along with the next ones.
  change(is_urgent: true, (state, _) => state.sessions.discard_sent(session, sent)) catch _ {}
  true
}

// All that a session is sent goes through here. Its outbox can grow while this waits for the
// client, and only being noted as stalled puts a limit on that.
fn write(edit connection: listener.Connection, session: Session, sent: Int, text: Str) {
  written = if Net.write_some(connection.socket, text) is :sent(count) { count } else { 0 }
  if written == text.size { return }

  _stall = Stalled.begin(session.number, sent)
  connection.send(text.bytes[written..])
  connection.flush()
}

// Returns none if a notice comes, or the session ends, before a line arrives.
fn read_line_or_news(
  edit connection: listener.Connection,
  session: Session,
  sent: Int,
) -> List<u8>? {
  news = database.watch(state => state.sessions.has_news(session, sent)) catch _ {
    fail listener.EndReason.aborted
  }

  connection.mark_idle()  // A shutdown doesn't wait for a connection that is between requests.
  connection.read_line_or(max_line_size, news.key, () => news.is_due())
}

// A client has one try, since one that gets it wrong may be speaking another protocol.
fn authenticate(edit connection: listener.Connection, directory: Directory) -> User? {
  connection.mark_idle()
  if protocol.parse_login(connection.read_line(max_line_size)) is some(token)
      and directory.authenticate(connection.socket, token) is :valid(user) {
    return user
  }

  connection.send("ERR denied\n")
  none
}

pub fn send_goodbye(socket: net.Conn, reason: listener.EndReason) {
  word = match reason {
    :full => "full"
    :idle => "idle"
    :draining => "shutdown"
    :too_long => "too_long"
    :stopped(_) | :closed | :aborted => return
  }

  _ = Net.write(socket, "* BYE {word}\n")
}
