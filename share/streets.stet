// The neighborhood's streets, as the board lists them. Everyone who is let in may see all of this.
import json { Json }
import ./lot { Lot }

// A form shows the message that follows each `where`.
pub type SectionName = Text
  where not it.is_blank() and it.char_count() <= 24, "Enter a name of up to 24 characters."

pub type SpaceCount = Int where 0 <= it <= 500, "Enter a number from 0 to 500."

// `joins` has the ids of the sections that this one leads to. Its spare spaces are numbered from 1.
pub data Section { name: SectionName, spare_spaces: SpaceCount, joins: List<Text> = [] }

pub Section is Json

// What the board's form edits.
pub data SectionDetails { name: SectionName, spare_spaces: SpaceCount = 0, joins: List<Text> = [] }

pub fn Section.details(self) -> SectionDetails {
  SectionDetails { name: @name, spare_spaces: @spare_spaces, joins: @joins }
}

// Sections and lots go by their ids, which differ. While there's no section, the entrance is "".
pub data Streets {
  sections: Map<Text, Section> = Map(),
  entrance: Text = "",
  lots: Map<Text, Lot> = Map(),
}

pub fn Streets.name_of(self, id: Str) -> Text {
  if @lots.get(id) is some(lot) { return lot.name }
  @sections.get(id)?.name else "A removed section"
}

pub fn Streets.names(self, ids: [Text]) -> List<Text> { ids.map(id => @name_of(id)) }

pub fn Streets.ids_by_name(self) -> List<Text> {
  @sections.keys().sorted_by(id => @name_of(id).lower_ascii())
}

pub fn Streets.lot_ids_by_name(self) -> List<Text> {
  claim every id: Text { result.has(id) == @lots.has(id) }

  @lots.keys().sorted_by(id => @name_of(id).trim().lower_ascii())
}

// The ids of the lots that have a shuttle, by name.
pub fn Streets.shuttled_lots(self) -> List<Text> {
  @lot_ids_by_name().filter(id => @has_shuttle(id))
}

pub fn Streets.has_shuttle(self, id: Text) -> Bool { @lots.get(id)?.has_shuttle == true }
