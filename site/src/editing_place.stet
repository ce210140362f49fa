// Which section or lot a dialog is open for.

pub type Editing = new | saved(id: Text)

// This is none for one that's being added.
pub fn Editing.id(self) -> Text? {
  if self is :saved(id) { some(copy id) } else { none }
}
