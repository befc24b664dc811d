// When a name is allowed. Whatever takes a name calls the one check here that's meant for it.
//
// Every name has to be visible. A color's or a person's new name also can't have an override, and
// then can't be taken, and refusals come in that order. None of this is a `where` on the saved
// types, so that a name from an earlier release still loads. share/naming.stet says which names
// count as the same.
import calls
import unicode
import server/members { Members }
import ../share/naming
import ../share/slugs
import ./register { Color, Register }
import ./state { Names, UserName }

// ## Charts

// Any number of charts may have one name.
pub fn check_chart(name: Str, dashboard: Str) {
  check_is_visible(name)
  check_is_visible(dashboard, field: "dashboard")
}

// ## Colors

// For a color that's new, or is being renamed, by someone of this rank.
pub fn check_color(register: Register, color_id: Str, name: Str, rank: Int) {
  claim if succeeds { may_have_name(register, color_id, name, rank) }

  check_is_visible(name)
  check_has_no_override(name)
  if holders_of(register, name).first_where(id => id != color_id) is some(id) {
    holder = register.color_in_use(id)
    fail calls.invalid("There's already a color called {holder.name}.", field: "name")
  }

  // Dashboards go by names, so passing one to another color would repaint them.
  if state.may(rank, :keep) { return }
  if former_holders_of(register, name).first_where(id => id != color_id) is some(id) {
    holder = register.color_in_use(id)
    why = "{holder.name} used to have that name. Only a keeper can give it to another color."
    fail calls.invalid(why, field: "name")
  }
}

// The id of the color that an import means by this name, if it's in the palette. An earlier release
// may have saved two whose names now count as one, so the spelling comes first.
pub fn color_called(register: Register, name: Str) -> Text? {
  claim if succeeds and result is some(id) {
    register.colors.row(id) is some(color) and is_called(color, name)
  }

  claim if succeeds and has_name(register, name) { result is not none }

  check_is_visible(name)
  spelling = naming.spelling_key(name)
  if register.colors.find(it => it.name, spelling) is some((id, _)) { return id }
  holders_of(register, name).first()
}

// ## People

// For someone who's asking to join. Their name may be taken, until `check_letting_in`.
pub fn check_joiner(name: Str) {
  check_is_visible(name)
  check_has_no_override(name)
}

// For the start of an invitation. `check_person` follows, once that has an account.
pub fn check_invitee(name: Str) { check_is_visible(name) }

// For an account that's being given a name. Someone who's waiting may take a teammate's, so that a
// refusal can't tell them who is on the team. Two teammates whom an earlier release let share a
// name may keep it.
pub fn check_person(saved: Names, everyone: Members, id: Str, name: UserName) {
  check_is_visible(name)
  was = saved.get(id)
  if was != name { check_has_no_override(name) }
  reads_as_before = was.map(it => naming.keys(it)) == naming.keys(name)
  if reads_as_before or not is_teammate(everyone, id) { return }
  if namesake(saved, everyone, id, name) is some(taken) {
    fail calls.invalid("There's already a teammate called {taken}.", field: "name")
  }
}

// For someone who has been waiting, with the name that they chose meanwhile.
pub fn check_letting_in(saved: Names, everyone: Members, id: Str, name: Str) {
  if namesake(saved, everyone, id, name) is some(taken) {
    fail calls.invalid(
      "There's already a teammate called {taken}. They have to change their name first."
    )
  }
}

// The first of "Admin", "Admin 2" and so on that isn't taken.
pub fn for_new_admin(saved: Names, everyone: Members, id: Str) -> UserName {
  var name: UserName = "Admin", number = 1
  while namesake(saved, everyone, id, name) is not none {
    number += 1
    name = "Admin {number}"
  }

  name
}

// Whether they've been invited or let in, even if they've since been disabled.
pub fn is_teammate(everyone: Members, id: Str) -> Bool {
  everyone.get(id) is some(member) and state.may(member.role, :review)
}

// The name of a teammate other than `id`, if there's one that reads as this does.
fn namesake(saved: Names, everyone: Members, id: Str, name: Str) -> Text? {
  for (other_id, other_name) in saved.all().to_list() {
    if other_id != id and is_teammate(everyone, other_id) and naming.are_same(name, other_name) {
      return other_name
    }
  }

  none
}

// ## What a reader can see

fn check_is_visible(name: Str, field: Str = "name") {
  if slugs.as_seen(name).words().list().is_empty() {
    fail calls.invalid("Enter a name that can be seen.", field: field)
  }
}

// An override can have a name drawn as another: U+202E and then "yar" reads "ray".
fn check_has_no_override(name: Str) {
  if without_overrides(name) != name {
    why =
      "A name can't have U+202D or U+202E, which change the order that its letters are drawn in."
    fail calls.invalid(why, field: "name")
  }
}

pub fn without_overrides(name: Str) -> Text { name.replace("\u{202D}", "").replace("\u{202E}", "") }

// ## Which colors have a name, or have had it

// The ids of the colors whose names count as this one, with the closest first. One may come again.
pub fn holders_of(register: Register, name: Str) -> List<Text> {
  claim every id: Text {
    result.has(id) == (register.colors.row(id) is some(color) and naming.reads_as(name, color.name))
  }

  naming.keys(name).flat_map(key => colors_with(register, key))
}

// The same for the colors in the palette that have given up such a name.
pub fn former_holders_of(register: Register, name: Str) -> List<Text> {
  claim every id: Text {
    result.has(id) == (register.colors.row(id) is not none and has_given_up(register, id, name))
  }

  former_names_like(register, name).map(row => row.0).filter(id => register.colors.has(id))
}

// These three are steps of the two above, each small enough to prove.
fn colors_with(register: Register, key: Text) -> List<Text> {
  claim every id: Text {
    result.has(id) == (register.colors.row(id) is some(color) and naming.has_key(color.name, key))
  }

  register.colors.all_with_key(it => it.as_read, key).keys()
}

fn former_names_like(register: Register, name: Str) -> List<(Text, Text)> {
  claim every row: (Text, Text) {
    result.has(row)
      == (register.former_names.row(row) is some(former) and naming.reads_as(name, former))
  }

  naming.keys(name).flat_map(key => former_names_with(register, key))
}

fn former_names_with(register: Register, key: Text) -> List<(Text, Text)> {
  claim every row: (Text, Text) {
    result.has(row)
      == (register.former_names.row(row) is some(former) and naming.has_key(former, key))
  }

  register.former_names.all_with_key(it => it.as_read, key).keys()
}

// ## What the claims mean

pub spec fn may_have_name(register: Register, color_id: Str, name: Str, rank: Int) -> Bool {
  every id: Text {
    if id != color_id and register.colors.row(id) is some(other) {
      not naming.reads_as(name, other.name)
        and (state.may(rank, :keep) or not has_given_up(register, id, name))
    }
  }
}

pub spec fn has_given_up(register: Register, color_id: Str, name: Str) -> Bool {
  any row_id: Text {
    register.former_names.row((color_id, row_id)) is some(former) and naming.reads_as(name, former)
  }
}

pub spec fn is_called(color: Color, name: Str) -> Bool {
  naming.reads_as(name, color.name) or unicode.name_key(color.name) == unicode.name_key(name)
}

pub spec fn has_name(register: Register, name: Text) -> Bool {
  any id: Text {
    register.colors.row(id) is some(color) and color.name == name
  }
}
