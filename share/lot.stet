// A parking lot outside the gate, which the neighborhood has borrowed. It's reached from the public
// road, so no closure cuts it off, and it's never a way in.
import json { Json }
import time
import ./days
import ./days { Span }

pub type LotName = Text where not it.is_blank(), "Enter a name."
pub type LotSize = Int where 1 <= it <= 500, "Enter a number from 1 to 500."

// `beside` is the section from which people can walk to it. Its spaces are numbered from 1.
pub data Lot { name: LotName, spaces: LotSize, lent: Span, beside: Text?, has_shuttle: Bool }
  where beside is not none or has_shuttle

pub Lot is Json

// What the board's form edits.
pub data LotDetails {
  name: LotName,
  spaces: LotSize,
  first_day: time.Date,
  last_day: time.Date,
  beside: Text?,
  has_shuttle: Bool,
}

pub fn Lot.details(self) -> LotDetails {
  LotDetails {
    name: @name,
    spaces: @spaces,
    first_day: days.date(@lent.first),
    last_day: days.date(@lent.last),
    beside: @beside,
    has_shuttle: @has_shuttle,
  }
}
