// One person on the guest list.
import text_search
import unicode
import ./words { key_of, tidy, visible }

pub type GuestId = distinct Int

// A guest as they're typed or saved. A blank meal means that they haven't chosen.
pub data Details {
  first_name: Text = "",
  last_name: Text = "",
  household: Text = "",
  meal: Text = "",
  group: Text = "",
}

// The keys are for comparing names, households, meals and groups, where case doesn't matter.
pub type Guest {
  pub readonly details: Details,
  pub readonly name_key: Text,
  pub readonly household_key: Text,
  pub readonly meal_key: Text,
  pub readonly group_key: Text,
  pub readonly alphabetical_key: (Text, Text),
}
  claim @meal_key == meal_key_of(@details.meal)

// What the counts call a blank meal. Typing it means the same as leaving the meal blank.
pub const not_chosen: Str = "Not chosen"

pub fn meal_key_of(meal: Str) -> Text {
  key = key_of(meal)
  if key == key_of(not_chosen) { "" } else { key }
}

pub type NameProblem = blank | taken(Text)

pub fn NameProblem.message(self) -> Text {
  match self {
    :blank => "A guest needs a name."
    :taken(name) => "{name} is already on the list. To tell two apart, add an initial."
  }
}

pub fn Guest.new(typed: Details) -> Guest {
  details = Details {
    first_name: tidy(typed.first_name),
    last_name: tidy(typed.last_name),
    household: tidy(typed.household),
    meal: tidy(typed.meal),
    group: tidy(typed.group),
  }

  if details.name().is_empty() { fail NameProblem.blank }

  filed_under = if details.last_name.is_empty() { details.first_name } else { details.last_name }
  Guest {
    name_key: key_of(details.name()),
    household_key: key_of(details.household),
    meal_key: meal_key_of(details.meal),
    group_key: key_of(details.group),
    alphabetical_key: (letters(filed_under), letters(details.first_name)),
    details,
  }
}

// Alphabetical order ignores case, accents, spaces, punctuation and invisible marks.
fn letters(name: Str) -> Text {
  unicode
    .split_where(
      text_search.fold(visible(name)),
      char => char == ' ' or unicode.is_punctuation_or_symbol(char),
    )
    .join("")
}

pub fn Details.name(self) -> Text { "{@first_name} {@last_name}".trim() }

pub fn Guest.name(self) -> Text { @details.name() }

// As much of the initials as fits on a chair.
pub fn Guest.initials(self) -> Text {
  (first, last) = (visible(@details.first_name), visible(@details.last_name))
  short = if first.is_empty() or last.is_empty() {
    first + last
  } else {
    unicode.first_graphemes(first, 1) + last
  }

  unicode.fit(short, 2, "")
}

// The name as an alphabetical list has it.
pub fn Guest.listed_name(self) -> Text {
  if @details.first_name.is_empty() or @details.last_name.is_empty() { return @name() }
  "{@details.last_name}, {@details.first_name}"
}

pub fn Guest.shares_household(self, other: Guest) -> Bool {
  not @household_key.is_empty() and @household_key == other.household_key
}

test "a name is tidied, and can't be blank" {
  expect Guest(Details { first_name: " Ann  Marie", last_name: "Lee " }).name() == "Ann Marie Lee"
  expect Guest(Details { first_name: "Nana" }).name() == "Nana"
  expect Guest(Details { first_name: " ", household: "Lee" }) fails NameProblem.blank
}
