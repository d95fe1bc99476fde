// The field in which a broker finds insurers and chooses them.
import text_search
import widgets/combobox { MultiSelect, Option }
import ../../share/names { plain_name }
import ../../src/people { Person }

// Offers those of `people` who can be invited.
pub view InsurerSearch(
  people: List<Person>,
  chosen: List<Option>,
  no_options: Str,
  on.change: List<Option>,
) {
  var typed = ""
  live offered = people
    .filter(person => person.role is :insurer and not person.is_disabled)
    .filter(person => text_search.contains("{person.name} ({person.email})", @typed))
    .map(option_for)

  <MultiSelect
    aria-label="Insurers to invite"
    placeholder="Find insurers"
    chosen={chosen}
    options={@offered}
    no_options={no_options}
    row={AddressAndName}
    chip={AddressAndName}
    on.search={@typed = value}
    on.change={on.change(value)}
    on.keydown={keep_from_form(event)}
  />
}

// An Enter that chooses nobody would send the form, and what that does can't be taken back. It
// would with Shift too, which `on.keydown.enter` doesn't hear.
fn keep_from_form(event: KeyEvent) {
  if event.key == "Enter" { event.prevent_default() }
}

// People choose their own names, so the address that they've confirmed comes first.
pub fn option_for(person: Person) -> Option {
  Option { value: person.id, label: "{person.email} {plain_name(person.name)}" }
}

pub fn address_and_name(option: Option) -> (Text, Text) {
  (address, name) = option.label.cut(' ')  // An address has no space.
  (address, name else "")
}

view AddressAndName(option: Option) {
  (address, name) = address_and_name(option)

  <span class="account"><b>{address}</b> " " <small class="muted">{name}</small></span>
}
