// Signing in, malformed requests and shutting down.
import server/scenarios { checkpoint, send_sigterm }
import ./helpers/wire { back_up, begin, expect_refusal, send, sign_in, token_of, with_server }

with scenarios

test "nothing is done for a caller who hasn't signed in" {
  with_server(() => {
    expect_refusal("stranger", "BEGIN home\n", "bad_request")
    expect_refusal("guesser", "LOGIN {token_of("eve")}\nBEGIN home\n", "denied")

    sign_in("ann", "ann")
    expect send("ann", "BEGIN home\n") == "OK 1\n"
  })
}

test "a line that isn't a request ends the connection" {
  with_server(() => {
    sign_in("ann", "ann")
    expect_refusal("ann", "{each("HELLO", "x".repeat(600))}\nBEGIN home\n", "bad_request")
  })
}

test "a request that's out of turn is refused" {
  with_server(() => {
    sign_in("ann", "ann")
    expect_refusal("ann", each("FINISH\n", "ADD 1\nFILE 644 a\n"), "bad_request")
    _ = begin("bo", "bo")
    expect_refusal("bo", "BEGIN again\n", "bad_request")
  })
}

test "requests that are sent at once are answered in order, and ABSENT keeps the connection" {
  with_server(() => {
    _ = back_up("ann", "ann", ["red"], unknown: ["red"])
    exchanges = [
      ("PICK 1 1\nONLY b\n", "ABSENT b\n"),
      ("FILES 1 1\nEXCEPT c\n", "ABSENT c\n"),
      ("FREES 2\n1\n7\n", "ABSENT 7\n"),
      ("CLEAR 2\n9\n1\n", "ABSENT 9\n"),
      ("VERSIONS\nb\n", "OK 0\n"),
      ("FILES 1 0\n", "FILE 644 a\nSIZE 3\nOK\n"),
      ("FREES 1\n1\n", "OK 3\n"),
      ("CLEAR 1\n1\n", "OK 3\n"),
      ("LIST\n", "OK 0 0\n"),
    ]
    expect send("ann", exchanges.map(it => it.0).join("")) == exchanges.map(it => it.1).join("")
  })
}

test "a shutdown doesn't wait for an idle caller" {
  with_server(() => {
    sign_in("ann", "ann")
    since = checkpoint()
    send_sigterm()
    expect since.exit_codes() == [0]
    expect checkpoint().at - since.at < 1000
  })
}
