// What people enter about a tank. A form shows the message that follows each `where`.

pub type TankNumber = Int where 1 <= it <= 99_999, "Enter a number from 1 to 99,999."

pub type TankName = Text
  where not it.is_blank() and it.char_count() <= 40, "Enter a name of up to 40 characters."

pub type Coordinate = Int where -200 <= it <= 200, "Enter a whole number from -200 to 200."

pub type Note = Text where it.char_count() <= 500, "Keep the note to 500 characters."

pub table Fault | label: Str {
  battery       | "Battery"
  solar_panel   | "Solar panel"
  radio         | "Radio link"
  electronics   | "Electronics"
  phototube     | "Photomultiplier"
  water_leak    | "Water leak"
  unknown       | "Cause unknown"
}
