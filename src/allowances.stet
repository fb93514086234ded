// How often a client may do the things that could crowd others out.
import error
import server/rate
import ./refusal { Refusal, is_refusal }

pub data Allowance { pace: rate.Rate, when_spent: Refusal }

pub const joins = Allowance {
  pace: rate.Rate { name: "joins", n: 30, per: 1h, burst: 100 },
  when_spent: :too_many_joins,
}

// Each offer of a swap, and each entrusting, puts a notice on another member's screen.
pub const offers = Allowance {
  pace: rate.Rate { name: "offers", n: 6, per: 1m, burst: 20 },
  when_spent: :too_many_offers,
}

// Runs `action` if `who` has any of this allowance left. One that's refused costs them nothing.
pub fn Allowance.spend(self, who: Str, action: fn() -> Text fails Refusal | error.Error) -> Text {
  receipt = rate.try_charge(@pace, who, 1) else fail @when_spent
  reply = action() catch e {
    was_refused = match e {
      Refusal(_) => true
      error.Error(failure) => is_refusal(failure)
    }

    if was_refused { rate.refund(@pace, take receipt) } else { rate.commit(take receipt) }
    fail e
  }

  rate.commit(take receipt)
  reply
}
