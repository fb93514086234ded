// The terms on which one member tends another's wheel.
import ./makers { Name }
import ./refusal { Refusal }

pub const max_days_ahead = 60
pub const max_fee = 10

// The coins for a day on which the tender does a chore.
pub type Fee = Int where 0 <= it <= max_fee

// A tender may always turn the wheel.
pub data Terms { tender: Name, last_day: Int, fee: Fee, may_wash: Bool }

pub fn terms(tender: Name, last_day: Int, fee: Int, may_wash: Bool, today: Int) -> Terms {
  if not today <= last_day <= today + max_days_ahead { fail Refusal.bad_last_day }
  Terms { tender, last_day, fee: Fee.of(fee) else fail Refusal.bad_fee, may_wash }
}
