// The dialogs in which an organizer records people and their ties.
import editing { Draft }
import router
import widgets/dialog { Dialog }
import ../../src/family
import ../../src/kinship { Relative }
import ../../src/paths { Step }
import ../../src/recording { Details }
import ./layout { Field, FormButtons }
import ./relatives { PersonField }

pub view AddPersonDialog(on.close) {
  var draft = Draft<Details>.blank()

  <Dialog aria-label="A new person" on.close={on.close()}>
    <form
      edits={edit @draft}
      key={0}
      on.submit={
        id = await Server.recording.add_person(form)
        router.push("/family/{id}")
      }
    >
      <h2>"Add a person"</h2>
      <PersonFields person={edit @draft}/>
      <FormButtons submit="Add" on.cancel={on.close()}/>
    </form>
  </Dialog>
}

pub view EditPersonDialog(id: Int, details: Details, on.close) {
  var draft = Draft.of(details)

  <Dialog aria-label="Their details" on.close={on.close()}>
    <form
      edits={edit @draft}
      key={id}
      on.submit={
        await Server.recording.change_person(id, form)
        on.close()
      }
    >
      <h2>"Edit {details.name}"</h2>
      <PersonFields person={edit @draft}/>
      <FormButtons submit="Save" on.cancel={on.close()}/>
    </form>
  </Dialog>
}

pub view AddTieDialog(id: Int, name: Str, step: Step, spouses: [Relative], on.close) {
  live everyone = Server.family.everyone()
  var draft = Draft<Details>.blank()
  var is_new = true
  var other_parent: Int? = if step is :child and spouses.size == 1 { spouses[0].id } else { none }
  live ids: List<Int> = if @other_parent is some(other) { [id, other] } else { [id] }

  <Dialog aria-label="A new tie" on.close={on.close()}>
    <div class="stack">
      <h2>"Add a {step.name} of {name}"</h2>
      <div class="segmented">
        <button aria-pressed={@is_new} on.click={@is_new = true}>"Someone new"</button>
        <button aria-pressed={not @is_new} on.click={@is_new = false}>"Already in the tree"</button>
      </div>
      if @is_new {
        <form
          edits={edit @draft}
          key={step}
          on.submit={
            await Server.recording.add_relative(@ids, step, form)
            on.close()
          }
        >
          <PersonFields person={edit @draft}/>
          if step is :child and not spouses.is_empty() {
            <OtherParentField chosen={edit @other_parent} spouses={spouses}/>
          }
          <FormButtons submit="Add" on.cancel={on.close()}/>
        </form>
      } else {
        <form
          on.submit={
            // allow(unchecked-edit): This only adds a tie, and its field starts empty.
            await Server.recording.tie(id, step, form)
            on.close()
          }
        >
          <PersonField label="Who" name="other" people={@everyone else []}/>
          <FormButtons submit="Add" on.cancel={on.close()}/>
        </form>
      }
    </div>
  </Dialog>
}

view PersonFields(edit person: Draft<Details>) {
  <Field label="Full name" value={edit @person.name} required autocomplete="off" autofocus/>
  <label>
    "Gender"
    <select value={edit @person.gender}>
      <option value="unstated">"Not stated (parent, sibling, child)"</option>
      <option value="female">"Female (mother, sister, daughter)"</option>
      <option value="male">"Male (father, brother, son)"</option>
    </select>
  </label>
  <Field label="Town or city" value={edit @person.home} autocomplete="off"/>
  <label><input type="checkbox" checked={edit @person.is_late}/> "Has passed on"</label>
}

view OtherParentField(edit chosen: Int?, spouses: [Relative]) {
  <label>
    "Other parent"
    <select value={edit @chosen}>
      for spouse in spouses {
        <option value={spouse.id}>{spouse.distinct_name}</option>
      }
      <option value="">"Someone else, or not known"</option>
    </select>
  </label>
}
