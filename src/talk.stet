// Handles one connection: it signs the client in, and then answers each line.
import net
import server/listener
import ./commands
import ./directory { Directory, User }
import ./protocol

const max_line_size = 4_096

pub const options: listener.Options = listener.Options {
  idle_timeout: 30s,  // This is the time to sign in.
  read_timeout: 30s,
  request_read_timeout: 30s,
  shutdown_timeout: 4s,
  files_per_connection: 0,
}

pub fn handle_connection(edit connection: listener.Connection, directory: Directory) {
  user = authenticate(edit connection, directory) else return
  connection.send("OK {user.name} {user.role.name}\n")
  connection.idle_timeout = forever  // A user may only listen. TCP keepalive drops a dead one.
  loop {
    connection.mark_idle()  // A shutdown doesn't wait for a connection that is between requests.
    line = connection.read_line(max_line_size)
    reply = commands.run(directory, user, protocol.parse(line)) catch reason { "ERR {reason.name}" }
    connection.send("{reply}\n")
  }
}

// A client has one try, since one that gets it wrong may be speaking another protocol.
fn authenticate(edit connection: listener.Connection, directory: Directory) -> User? {
  connection.mark_idle()
  if protocol.parse_login(connection.read_line(max_line_size)) is some(token)
      and directory.authenticate(connection.socket, token) is :valid(user) {
    return user
  }

  connection.send("ERR denied\n")
  none
}

pub fn send_goodbye(socket: net.Conn, reason: listener.EndReason) {
  word = match reason {
    :full => "full"
    :idle => "idle"
    :draining => "shutdown"
    :too_long => "too_long"
    :stopped(_) | :closed | :aborted => return
  }

  _ = Net.write(socket, "* BYE {word}\n")
}
