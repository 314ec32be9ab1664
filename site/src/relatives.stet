// How a relative is shown, and picked, wherever they appear.
import avatar { Avatar }
import text_search
import widgets/combobox { Option }
import ../../src/addressee { Addressee }
import ../../src/family { Listed }
import ../../src/kinship { Relative }
import ../../src/person { PersonId }

// Their initials, their name, and what they are to the reader.
pub view NameTag(relative: Relative, ...a) {
  <a class="name-tag" href="/family/{relative.id}" ...>
    <Avatar name={relative.name}/>
    <span><b>{relative.name}</b><small>{relative.relation}</small></span>
  </a>
}

// What keeps someone from signing in to answer.
pub table Obstacle | badge: Str {
  no_account       | "No account"
  locked_out       | "Can't sign in"
}

pub fn obstacle(person: Addressee, locked_out: [PersonId]) -> Obstacle? {
  if not person.has_account { return :no_account }
  if locked_out.has(person.relative.id) { :locked_out } else { none }
}

pub fn could_speak_for(everyone: [Listed], elder: PersonId?) -> List<Listed> {
  everyone.filter(it => it.has_account and not it.is_late and it.id != elder)
}

// A form's field for one of `people`, which gives their id.
pub view PersonField(label: Str, name: HtmlName, people: [Listed]) {
  var typed = ""

  <div>
    <label>
      {label}
      <combobox.SearchableSelect
        name={name}
        required
        placeholder="Type a name"
        options={options_for(people, @typed)}
        on.search={@typed = value}
      />
    </label>
  </div>
}

pub view PersonOption(option: Option, people: [Listed]) {
  person = people.first_where(it => it.id == option.value.to_int()) else return

  <span>
    "{option.label} "
    // A namesake's label has the relationship in it already.
    if option.label == person.name { <small class="muted">{person.relation}</small> }
  </span>
}

const max_options = 100

// People can be found by their relationship too, as by "mother's brother".
pub fn options_for(people: [Listed], typed: Str) -> List<Option> {
  var options = List<Option>()
  for person in people {
    option = option_for(person)
    if text_search.contains("{option.label} {person.relation}", typed) { options.push(option) }
    if options.size == max_options { break }
  }

  options
}

pub fn option_with_value(people: [Listed], value: Str) -> Option? {
  option_for(try people.first_where(it => it.id == value.to_int()))
}

fn option_for(person: Listed) -> Option {
  Option { value: "{person.id}", label: person.distinct_name }
}
