// Which of the page's tabs is showing.
pub table Section | label: Str {
  outline         | "Outline"
  shedding        | "Shedding"
  card            | "Card"
  drill           | "Drill"
}

pub var current = Section.outline

pub fn show(section: Section) { @current = section }
