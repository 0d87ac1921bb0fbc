// Reads a connection's first line, and lets the client in or refuses it.
import codec
import shared_state
import server/auth_throttle
import server/config
import server/listener
import ./messages { Farewell }
import ./protocol { max_line_size }
import ./state { Client, Entrant, Shared }

// Fails with a Farewell if the greeting is refused, or if the class won't take the student.
pub fn admit(edit connection: listener.Connection, teachers: config.Tokens) -> Client {
  entrant = sign_in(edit connection, teachers)
  shared_state.change(Shared, (state, tx) => state.join(edit tx, entrant))
}

// Returns who the first line shows the client to be.
pub fn sign_in(edit connection: listener.Connection, teachers: config.Tokens) -> Entrant {
  // **Signing in.** Nobody becomes a teacher without a token that was found valid.
  claim if succeeds and result == :teacher {
    auth_throttle.verify_token_text(tokens: teachers) returned :valid(_)
  }

  connection.mark_idle()
  line = connection.read_line(max_line_size)
  greeting = protocol.parse_greeting(line) else fail Farewell.bad_greeting
  match greeting {
    :join => :student(:guest)
    :take_seat(name) => :student(:new_seat(name, codec.hex(Random.bytes(16))))
    :return_to_seat(name, key) => :student(:returning(name, key))
    :teach(token) => match auth_throttle.verify_token_text(connection.socket, token, teachers) {
      :valid(_) => :teacher
      :invalid => fail Farewell.wrong_token
      :try_later => fail Farewell.try_later
    }
  }
}
