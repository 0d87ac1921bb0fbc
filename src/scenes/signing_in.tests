// A connection's first line.
import server/scenarios { write_bytes }
import /src/main { token, with_class, with_one_box, with_teachers, with_token }
import ./clients { lines_in, receive, send, take_seat, turned_away }

with scenarios

test "a bad first line closes the connection, and the lines after it aren't run" {
  with_class(() => {
    for (greeting, reason) in [("TEACH guess", "wrong_token"), ("HELLO", "bad_greeting")] {
      reply = write_bytes(reason, "{greeting}\nDELETE a\n", 1s)
      expect lines_in(reply) == "BYE {reason}" and reply.is_closed()
    }

    expect receive("ann") == ""
  })
}

test "a first line of HTTP closes the connection with no reply, and a later one is a bad command" {
  with_one_box(() => {
    for method in ["GET", "TEACH"] { expect turned_away("{method} / HTTP/1.1") == "" }

    _ = take_seat("ann")
    expect send("ann", "GET / HTTP/1.1") == "ERR bad_command"
  })
}

test "a passphrase signs in, and has to match exactly" {
  passphrase = "correct horse battery staple"
  with_token(passphrase, () => {
    for at, given in [passphrase, "   {passphrase}", "{passphrase}  "] {
      expect send("teacher{at}", "TEACH {given}") == "CLEAR; OK"
    }

    for wrong in ["correct horse", "{passphrase} x", "correct horse  battery staple"] {
      expect turned_away("TEACH {wrong}") == "BYE wrong_token"
    }

    for empty in ["TEACH", "TEACH  "] { expect turned_away(empty) == "BYE bad_greeting" }
  })
}

test "each teacher signs in with their token alone, and they share the board" {
  passphrase = "correct horse battery staple"
  with_teachers("lee:{passphrase},kim:{token}", () => {
    expect send("lee", "TEACH {passphrase}") == "CLEAR; OK"
    expect send("kim", "TEACH {token}") == "CLEAR; OK"
    _ = send("lee", "NEW a 1 0 0")
    expect receive("kim") == "NEW a 1 0 0"

    for wrong in ["lee", "lee:{passphrase}"] {
      expect turned_away("TEACH {wrong}") == "BYE wrong_token"
    }
  })
}

test "a token may have a comma if TEACHERS is JSON" {
  with_teachers(`{"first, correct horse battery":"lee"}`, () => {
    expect send("lee", "TEACH first, correct horse battery") == "CLEAR; OK"
  })
}

test "a token of 1,018 bytes fits in a line, and a longer one doesn't" {
  (size, reply) = each((1018, "CLEAR; OK"), (1019, "BYE line_too_long"))
  long = "x".repeat(size)
  with_token(long, () => { expect send("teacher", "TEACH {long}") == reply })
}
