// The cave's shelves and their air. Rows A to F run from bay 1, by the door, to bay 12 at the back.
must not panic

import server/store

pub const row_count = 6
pub const bay_count = 12

pub type Row = Int where 0 <= it < row_count
pub type Bay = Int where 1 <= it <= bay_count

pub data Shelf { row: Row, bay: Bay }
pub Shelf is Ordered, store.Row

pub Shelf is Shown {
  fn text(self) -> Text { "{row_letter(@row)}{@bay}" }
}

pub fn all_shelves() -> List<Shelf> {
  claim result.size == row_count * bay_count
  claim every at, shelf in result { shelf.position() == at }

  List.filled_by(row_count * bay_count, at => Shelf {
    row: at / bay_count,
    bay: at % bay_count + 1,
  })
}

// Where it comes in `all_shelves`.
pub spec fn Shelf.position(self) -> Int { @row * bay_count + @bay - 1 }

pub fn row_letter(row: Row) -> Char { Char('A' + u8(row)) }

// Reads a name such as "c4".
pub fn parse_shelf(name: Str) -> Shelf? {
  letter = try name.get(0)
  row = try Row.of(Int(letter.lower_ascii()) - Int('a'))
  Shelf { row, bay: try Bay.of(try name.bytes[1..].parse_digits(10)) }
}

// Side by side, or across the aisle. A diagonal is too far.
pub fn Shelf.is_next_to(self, other: Shelf) -> Bool {
  (@row - other.row).abs() + (@bay - other.bay).abs() == 1
}

pub fn Shelf.is_by_a_wall(self) -> Bool { @row == 0 or @row == row_count - 1 }

pub fn Shelf.is_in_the_draft(self) -> Bool { @bay <= 3 }

pub fn Shelf.is_in_a_damp_corner(self) -> Bool { @is_by_a_wall() and @bay >= bay_count - 1 }

pub type Celsius = Int where 0 <= it <= 30
pub type Percent = Int where 0 <= it <= 100

pub data Climate { temperature: Celsius, humidity: Percent }

pub fn Climate.reading(self) -> Text { "{@temperature}C {@humidity}%" }

// The air at a shelf when there are no wheels near it.
pub fn Shelf.bare_climate(self) -> Climate {
  var humidity = 79 + @bay
  if @is_in_the_draft() { humidity -= 3 }
  if @is_by_a_wall() { humidity += 2 }
  if @is_in_a_damp_corner() { humidity += 3 }
  Climate { temperature: 7 + @bay * 7 / bay_count, humidity }
}

pub proof fn the_back_is_warmer_and_damper(front: Shelf, back: Shelf) {
  require front.row == back.row and front.bay < back.bay

  claim front.bare_climate().temperature <= back.bare_climate().temperature
  claim front.bare_climate().humidity < back.bare_climate().humidity
}
