// The members of the cooperative.
import server/store
import ./molds { Molds }

// A name has only lower-case letters, so it can't pass for another or disturb a terminal.
pub type Name = Text where 2 <= it.size <= 16 and it.bytes.all(byte => byte is 'a'..='z')

pub const starting_coins = 100
pub const milk_price = 10
pub const nightly_rent = 1
pub const max_shelves = 4

pub type Maker {
  password_hash: Text,  // This is private, so that no reply can show it.
  pub coins: Int = starting_coins,
  pub brush: Molds = Molds {},
  pub notices_sent: Int = 0,
}

pub Maker is Equal, store.Row

pub fn Maker.new(password_hash: Str) -> Maker { Maker { password_hash } }

// package.stet lets only the sign-in code call this.
pub fn Maker.hash_for_sign_in(self) -> Text { @password_hash }

// A verdict is from a fair, or from the sale of a wheel that grew too old.
pub type NoticeKind = verdict | other

pub data Notice { day: Int, kind: NoticeKind, text: Text }

pub Notice is store.Row {
  version = 2

  // Of the notices that were saved without a kind, only a verdict begins with a wheel's number.
  fn upgrade(take old: NoticeV1) -> Notice {
    kind: NoticeKind = if old.text.starts_with("#") { :verdict } else { :other }
    Notice { day: old.day, kind, text: old.text }
  }
}

data NoticeV1 { day: Int, text: Text }

pub NoticeV1 is store.Row

// A member in debt may still keep one wheel, so that there's always a way back.
pub fn Maker.shelf_allowance(self) -> Int {
  if @coins < 0 { 1 } else { max_shelves }
}
