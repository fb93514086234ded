// Joining the cooperative.
import server/account
import server/rate
import ./makers { Name }
import ./refusal { Refusal }
import ./state

const joins = rate.Rate { name: "joins", n: 30, per: 1h, burst: 100 }

// `source` stands for the client's address.
pub fn join(source: u64, typed_name: Str, password: Str) -> Name {
  name = Name.of(typed_name.lower_ascii()) else fail Refusal.bad_name
  rate.enforce(joins, "{source}")
  hash = account.check_and_hash(password, account.PasswordRules {})
  _ = state.change(draft => {
    draft.add_maker(name, hash)
    ""
  })

  name
}
