// How often a client may do the things that could crowd others out.
import error
import server/rate
import ./failures
import ./refusal { Refusal }

pub data Allowance { pace: rate.Rate, when_spent: Refusal }

pub const joins = Allowance {
  pace: rate.Rate { name: "joins", n: 30, per: 1h, burst: 100 },
  when_spent: :too_many_joins,
}

// Each offer of a swap, and each entrusting, puts a notice on another member's screen.
pub const offers = Allowance {
  pace: rate.Rate { name: "offers", n: 6, per: 1m, burst: 20 },
  when_spent: :too_many_offers,
}

// Runs `action` if `who` has any of this allowance left. One that's refused costs them nothing.
pub fn Allowance.spend<T>(self, who: Str, action: fn() -> T fails Refusal | error.Error) -> T {
  receipt = rate.try_charge(@pace, who, 1) else fail @when_spent
  outcome = failures.attempt(action) catch failure {
    if failure is :refused(_) {
      rate.refund(@pace, take receipt)
    } else {
      rate.commit(take receipt)
    }

    fail failure
  }

  rate.commit(take receipt)
  outcome
}
