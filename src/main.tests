// How a connection begins and ends. The scenes on every other subject are in scenes/.
import server/scenarios { checkpoint, send_sigterm, wait, write_bytes }
import ./scenes/helpers { receive, send, sign_in, token, with_relay }

with scenarios

test "a token says who is signing in, and in which role" {
  with_relay(() => {
    expect send("a", "LOGIN {token("ann")}") == "OK ann staff"
    expect send("b", "LOGIN {token("rita")}") == "OK rita reviewer"
  })
}

test "a client that doesn't sign in is dropped, and its other lines aren't run" {
  with_relay(() => {
    first = each("LOGIN wrong", "LOGIN ", "RECORDS", "")
    reply = write_bytes("stranger", "{first}\nLOGIN {token("rita")}\n", 1s)
    expect reply.bytes() == "ERR denied\n"
    expect reply.is_closed()
  })
}

test "a bad line gets an error, and one that's too long ends the connection" {
  with_relay(() => {
    sign_in(["rita"])
    expect send("rita", "HELLO") == "ERR unknown"
    expect send("rita", "COMPANY") == "ERR syntax"
    expect send("rita", "COMPANY ACME") == "ERR syntax"
    expect send("rita", "x".repeat(4_097)) == "* BYE too_long"
  })
}

test "a client has 30 seconds to sign in, and may then stay silent" {
  with_relay(() => {
    sign_in(["ann"])
    expect receive("stranger") == ""
    wait(5m)
    expect receive("stranger") == "* BYE idle"
    expect send("ann", "PING") == "OK"
  })
}

test "a shutdown says goodbye, and doesn't wait for a silent client" {
  with_relay(() => {
    sign_in(["ann"])
    since = checkpoint()
    send_sigterm()
    expect since.exit_codes() == [0]
    expect receive("ann") == "* BYE shutdown"
  })
}
