// Joining the cooperative, and signing in.
import net
import server/account
import server/credentials
import ./allowances
import ./makers { Name }
import ./refusal { Refusal }
import ./state { database }

// A password has to fit in a line's 256 bytes, after `login` and the longest name.
const password_rules = account.PasswordRules { max_bytes: 233 }

// What a line has in place of each byte that wasn't UTF-8. A password with this in it would be
// matched by any such byte. `log_in` still takes one, since an older cave may have saved its hash.
const unreadable_byte = "\u{fffd}"

// `source` stands for the client's address.
pub fn join(source: u64, typed_name: Str, password: Str) -> Name {
  name = Name.of(typed_name.lower_ascii()) else fail Refusal.bad_name
  if password.contains(unreadable_byte) { fail Refusal.unreadable_password }

  // A refusal costs the client nothing, so one that can be foreseen mustn't cost the server a hash.
  database.state().check_vacancy(name)
  allowances.joins.spend("{source}", () => {
    hash = account.check_and_hash(password, password_rules)
    state.change(draft => draft.add_maker(name, hash))
  })

  name
}

pub fn log_in(socket: net.Conn, typed_name: Str, password: Str) -> Name {
  name = Name.of(typed_name.lower_ascii()) else fail Refusal.bad_name
  given = credentials.wrap_password(name, password)
  match account.authenticate_conn(socket, given, _ => find_member(name)) {
    :known(_) => name
    :down | :failed(_) => fail Refusal.door_is_busy
    :unknown | :bad | :bad_with_reason(_) | :expired => fail Refusal.wrong_password
  }
}

// Returns the name, the password's hash and the role, which is the same for everyone.
fn find_member(name: Name) -> (Text, Text, Int)? {
  maker = try database.state().makers.get(name)
  (name, maker.hash_for_sign_in(), 0)
}
