// Which of the page's tabs is showing.
import ./scopes { Scope }
import ./selection

pub table Section | label: Str {
  outline         | "Outline"
  priorities      | "Where to count"
  comparison      | "Compare"
  year            | "Year"
  months          | "Months"
}

pub var section = Section.outline

pub fn go_to(chosen: Section) { @section = chosen }

pub fn show_in_outline(scope: Scope) {
  selection.pick(scope)
  @section = :outline
  Window.scroll_into_view("inspector")
}
