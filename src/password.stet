// The relay's password. Other modules can only carry it, and this one only writes it to the relay.
import net
import settings
import smtp

pub sealed Sealed
pub type Password = Sealed<Text>

pub data Login { user: Text, password: Password }

// Reads the password from the environment, since other users can see a command line.
pub fn from_environment() -> Password? uses settings {
  secret = try settings.secret("RELAY_PASSWORD")
  Sealed("{secret.expose()}")
}

// Answers the client's sign-in step. The bytes that it writes are as secret as the password, so
// they go straight to the connection.
pub fn Login.sign_in(self, edit client: smtp.Client, connection: net.Conn) -> smtp.Step
    uses network.io {
  var credentials = List<u8>()
  step = client.sign_in(@user, reveal @password.bytes, edit credentials)
  connection.add(credentials)
  step
}
