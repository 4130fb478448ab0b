// What's laid over the printed atlas. tools.stet has the overlay for the day, and
// review/outcome.stet the one for the review.
import ../rules/customs { Topic }
import ../rules/grid { Cell, Offset }
import ../rules/scenes { Sight }

pub data Overlay {
  page: Offset,  // The page of the notebook that it's about.
  page_label: Text,
  highlighted: List<Sight>,  // In the legend.
  checked_plates: List<Topic>,
  unfaded: List<Cell>,
  crossed: List<Cell>,
  outline_from: Cell?,  // The map outlines the district that the page would be, had she woken here.
  can_be_marked: Bool,
  shows_answer: Bool,
}
