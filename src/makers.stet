// The members of the cooperative.

// A name has only lower-case letters, so it can't pass for another or disturb a terminal.
pub type Name = Text where 2 <= it.size <= 16 and it.bytes.all(byte => byte is 'a'..='z')

const starting_coins = 100

pub data Maker { password_hash: Text, coins: Int = starting_coins }
