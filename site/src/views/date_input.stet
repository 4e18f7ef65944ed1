// What the fields for the start date and for a booking have in common.
import ../rules/calendar { ProjectDate, first_year, last_year, parse_date }

pub view DateInput(...input) {
  <input type="date" min="{first_year}-01-01" max="{last_year}-12-31" .../>
}

// `subject` is such as "start date".
pub view RangeMessage(subject: Str) {
  <p role="alert">"The {subject} must be from {first_year} to {last_year}."</p>
}

pub fn field_text(date: ProjectDate?) -> Text { date.map(it => "{it}") else "" }

// The browser gives no text for a date that's incomplete or impossible, so that isn't out of range.
pub fn is_out_of_range(text: Str) -> Bool { not text.is_empty() and parse_date(text) is none }

// Whether to say so while the date is still being typed. A year that's half typed begins with 0.
pub fn is_refused_at_once(text: Str) -> Bool { is_out_of_range(text) and not text.starts_with("0") }
