// The field in which a broker finds insurers and chooses them.
import text_search
import widgets/combobox { MultiSelect, Option }
import ../../share/names { plain_name }
import ../../src/people { Person }

// Offers those of `people` who can be invited. Someone who is `chosen` needn't still be among them.
pub view InsurerSearch(
  people: List<Person>,
  chosen: List<Person>,
  no_options: Str,
  on.change: List<Person>,
) {
  var typed = ""
  live insurers = people.filter(person => person.role is :insurer and not person.is_disabled)
  live offered = @insurers.filter(person => matches(person, @typed)).map(option_for)
  live by_id = Map.of(@insurers + chosen, person => (person.id, person))

  <MultiSelect
    aria-label="Insurers to invite"
    placeholder="Find insurers"
    chosen={chosen.map(option_for)}
    options={@offered}
    no_options={no_options}
    on.search={@typed = value}
    on.change={on.change(value.filter_map(option => @by_id.get(option.value)))}
    on.keydown={keep_from_form(event)}
  >
    view row(option) {
      if @by_id.get(option.value) is some(person) { <AddressAndName person={person}/> }
    }
    view chip(option) {
      if @by_id.get(option.value) is some(person) { <AddressAndName person={person}/> }
    }
  </MultiSelect>
}

// No row shows this text. It has the form of a label, such as "Ace (ann@example.com)", so that one
// which is pasted from a result or a spreadsheet finds its insurer, as a name or an address does.
fn matches(person: Person, typed: Str) -> Bool {
  text_search.contains("{person.name} ({person.email})", typed)
}

// An Enter that chooses nobody would send the form, and what that does can't be taken back. It
// would with Shift too, which `on.keydown.enter` doesn't hear.
fn keep_from_form(event: KeyEvent) {
  if event.key == "Enter" { event.prevent_default() }
}

// The label is for a screen reader, and says what AddressAndName shows.
fn option_for(person: Person) -> Option {
  Option { value: person.id, label: "{person.email} {plain_name(person.name)}" }
}

// People choose their own names, so the address that they've confirmed comes first.
view AddressAndName(person: Person) {
  <span class="account">
    <b>{person.email}</b> " " <small class="muted">{plain_name(person.name)}</small>
  </span>
}
