// The groups that a panel may be divided into.
import calls
import unicode
import ../share/consensus { Criteria, Group, GroupName, max_groups }
import ./wordings

// With any fewer, someone could subtract their own rating from their group's, and have the other's.
const least_quorum = 3

// Returns the criteria as they're to be saved, or refuses their groups.
pub fn checked(typed: Criteria) -> Criteria {
  if typed.groups.is_empty() { return typed }
  if not (2 <= typed.groups.size <= max_groups) {
    fail calls.invalid("Name from 2 to {max_groups} groups, or none.")
  }

  if typed.quorum < least_quorum {
    fail calls.invalid("With groups, the fewest ratings must be at least {least_quorum}.")
  }

  groups = typed.groups.map(group => Group { ..group, name: tidy(group.name) })
  for i, group in groups {
    if groups[..i].any(earlier => reading(earlier.name) == reading(group.name)) {
      fail calls.invalid("“{group.name}” would be the name of two groups.")
    }

    if groups[..i].any(earlier => earlier.id == group.id) {
      fail calls.invalid("Two groups can't have the same id.")
    }
  }

  Criteria { ..typed, groups }
}

fn tidy(typed: Str) -> GroupName {
  if GroupName.of(wordings.tidy(typed)) is some(name) and not wordings.is_blank(name) {
    return name
  }

  fail calls.invalid("Give each group a name of 1 to 40 characters.")
}

fn reading(name: Str) -> Text { unicode.nfc(unicode.fold_full(wordings.reading(name))) }

// What keeps a round from opening, a sentence for each thing. `panel` has each panelist's group.
pub fn shortfalls(criteria: Criteria, panel: [Int?]) -> List<Text> {
  var missing = List<Text>()
  ungrouped = panel.count(group => group is none)
  if ungrouped > 0 and not criteria.groups.is_empty() {
    missing.push("{ungrouped.with_noun("panelist has", "panelists have")} no group.")
  }

  for group in criteria.groups {
    size = panel.count(id => id == group.id)
    if size < criteria.quorum {
      people = size.with_noun("person", "people")
      missing.push("The group “{group.name}” has {people}, and needs at least {criteria.quorum}.")
    }
  }

  missing
}
