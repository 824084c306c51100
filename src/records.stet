// The rows that the server saves. A form shows the message that follows each `where`.

pub type Name = Text
  where not it.is_blank() and it.char_count() <= 100, "Enter a name of up to 100 characters."

pub type RestMonths = Int where 0 <= it <= 240, "Enter a number of months from 0 to 240."

// What the assembly has decided. Nobody can be named until the secretary has entered it.
pub data Town { name: Name, rest_months: RestMonths }
