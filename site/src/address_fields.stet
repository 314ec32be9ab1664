// The fields in which a host builds an audience out of kinship groups, and names the elders and
// their spokespeople.
import editing { Draft }
import icons { Icon }
import widgets/combobox { MultiSelect, Option }
import ../../src/audience { Circle, Group }
import ../../src/family { Listed }
import ../../src/kinship { Relative }
import ../../src/person { PersonId }
import ./relatives { could_speak_for, option_with_value, options_for, PersonOption }

pub table Reach | label: Str                             | circle: Circle? {
  in_laws_too   | "Descendants and their spouses"        | :descendants_and_spouses
  descendants   | "Descendants only"                     | :descendants
  abusua        | "Abusua (the mother's line)"           | :abusua
  household     | "Household (with spouse and children)" | :household
  alone         | "One person"                           | :alone
  everyone      | "The whole family"                     | none
}

// `person` is the value of the option that was picked.
pub data Choice { key id: Int, reach: Reach = :in_laws_too, person: Text? = none }

fn new_choice_id() -> Int { Random.below(1 << 50) }

// This is none until the row is complete.
pub fn Choice.group(self) -> Group? {
  circle = @reach.circle else return :everyone
  :around(circle, try @person?.to_int())
}

// Each is the value of the option that was picked.
pub data Speaking { key elder: Text = "", spokesperson: Text? = none }

// This is none until the row is complete.
pub fn Speaking.ids(self) -> (PersonId, PersonId)? {
  (try @elder.to_int(), try @spokesperson?.to_int())
}

// `unpicked_elder` is a name that has been typed in the elders' field, and not yet picked.
pub data Addressing {
  choices: List<Choice> = [Choice { id: 0 }],
  elders: List<Text> = [],
  unpicked_elder: Text = "",
  spokespeople: List<Speaking> = [],
}

pub view AudiencePicker(edit to: Draft<Addressing>, everyone: [Listed]) {
  for i, choice in @to.choices {
    <div class="group-row">
      // allow(old-index): A row only moves at a click on Remove, when nobody is typing in it.
      <ChoiceFields choice={edit @to.choices[i]} number={i + 1} everyone={everyone}/>
      if @to.choices.size > 1 {
        <button
          type="button"
          class="ghost icon"
          aria-label="Remove group {i + 1}"
          on.click={_ = @to.choices.remove(i)}
        >
          <Icon name={icons.x}/>
        </button>
      }
    </div>
  }
  <button type="button" class="small" on.click={@to.choices.add().id.set(new_choice_id())}>
    <Icon name={icons.plus}/>"Add another group"
  </button>
}

// `is_stale` stops a second press from adding them twice, before the preview has caught up.
pub view LeftOut(edit to: Draft<Addressing>, person: Relative, is_stale: Bool) {
  fn add_them() {
    @to.choices.add().set(Choice { id: new_choice_id(), reach: :alone, person: "{person.id}" })
  }

  <div class="notice stack left-out">
    <p>"{person.name} won't get this."</p>
    <small>"A group of someone's descendants doesn't include that person."</small>
    <button type="button" class="wraps" disabled={is_stale} on.click={add_them()}>
      "Add {person.distinct_name}"
    </button>
  </div>
}

view ChoiceFields(edit choice: Draft<Choice>, number: Int, everyone: [Listed]) {
  var typed = ""
  live reach = @choice.reach.value()

  <select aria-label="Group {number}" value={edit @choice.reach}>
    for option in Reach.all { <option value={option.name}>{option.label}</option> }
  </select>
  if @reach != :everyone {
    <div>
      <combobox.SelectField
        aria-label="Person for group {number}"
        placeholder={if @reach == :alone { "Who? Type a name" } else { "Whose? Type a name" }}
        required
        mode={:auto_highlight}
        value={edit @choice.person}
        saved={option_with_value(everyone, @choice.person.text())}
        options={options_for(everyone, @typed)}
        on.search={@typed = value}
      />
    </div>
  }
}

pub view ElderPicker(
  edit to: Draft<Addressing>,
  edit typed: Text,
  people: [Listed],
  everyone: [Listed],
) {
  live chosen = @to.elders.map(elder => {
    option_with_value(people, elder.text())
      else Option { value: elder.text(), label: "No longer listed" }
  })

  fn choose(elders: List<Text>) {
    @to.spokespeople.retain(row => elders.has(row.elder.text()))
    @to.elders.set(elders)
  }

  <div class="card stack">
    <hgroup>
      <h2>"Should any elders hear first?"</h2>
      <p>
        "Only they and any spokespeople will see it until every elder has acknowledged it, or you release it."
      </p>
    </hgroup>
    <MultiSelect
      aria-label="Elders"
      placeholder="Type a name"
      chosen={@chosen}
      options={options_for(people, @typed)}
      on.search={
        @typed = value
        @to.unpicked_elder.set(value)
      }
      on.change={choose(value.map(option => option.value))}
    >
      view row(option) { <PersonOption option={option} people={people}/> }
    </MultiSelect>

    // A draft that's brought back can't put the name in the field again.
    if @typed.is_blank() and not @to.unpicked_elder.text().is_blank() {
      <div class="notice row">
        <p>"You had typed “{@to.unpicked_elder.text()}” here, but hadn't picked anyone."</p>
        <button type="button" class="end" on.click={@to.unpicked_elder.set("")}>"Clear it"</button>
      </div>
    }
    for elder in @chosen if option_with_value(people, elder.value) is not none key elder.value {
      if @to.spokespeople.find_where(row => row.elder.text() == elder.value) is some(i) {
        <SpokespersonField
          chosen={edit @to.spokespeople[i].spokesperson}
          elder={elder}
          everyone={everyone}
          on.remove={@to.spokespeople.retain(row => row.elder.text() != elder.value)}
        />
      } else {
        <button
          type="button"
          class="small wraps"
          on.click={@to.spokespeople.add().elder.set(elder.value)}
        >
          <Icon name={icons.plus}/>"Name a spokesperson for {elder.label}"
        </button>
      }
    }
  </div>
}

view SpokespersonField(edit chosen: Draft<Text?>, elder: Option, everyone: [Listed], on.remove) {
  var typed = ""
  live people = could_speak_for(everyone, elder.value.to_int())

  <div class="group-row spokesperson-row">
    <div>
      <label>
        "Spokesperson for {elder.label}"
        <combobox.SelectField
          placeholder="Who? They need an account"
          required
          mode={:auto_highlight}
          value={edit @chosen}
          saved={option_with_value(@people, @chosen.value() else "")}
          options={options_for(@people, @typed)}
          on.search={@typed = value}
        />
      </label>
    </div>
    <button
      type="button"
      class="ghost icon"
      aria-label="Remove the spokesperson for {elder.label}"
      on.click={on.remove()}
    >
      <Icon name={icons.x}/>
    </button>
  </div>
}
