// What a resident registers. Only they and the board are ever sent it.
import json { Json }

pub const max_cars = 8

pub type Address = Text
  where not it.is_blank() and it.char_count() <= 80, "Enter an address of up to 80 characters."

pub type CarName = Text
  where not it.is_blank() and it.char_count() <= 40, "Describe the car in up to 40 characters."

pub type WalkLimit = Int where 0 <= it <= 20, "Enter a number from 0 to 20."

// A car's id is only unique within its household.
pub data Car { key id: Int, name: CarName }

pub data Household {
  address: Address,
  section_id: Text,
  walk_limit: WalkLimit,  // How many joins they can cross on foot.
  cars: List<Car>,
  takes_rides: Bool = false,  // They've agreed to park in any lot that has a shuttle.
}

// The whole row is the resident's to see and set. Keep anything that isn't in another table.
pub Household is Json
pub Car is Json
