// A forebear's descendants and their spouses, with a column for each generation.
import router
import ../../src/family { Listed }
import ../../src/kinship { Relative }
import ./branches { Branch, People }
import ./relatives { NameTag }

pub view FamilyChart(everyone: [Listed], chosen_head: Int?) {
  live people = Map.of(everyone, person => (person.id, person))
  live head = if chosen_head is some(id) and @people.has(id) {
    id
  } else {
    branches.usual_head(@people) else 0
  }

  live chart = branches.branch_of(@people, @head)
  live drawn = Set.of(@chart?.ids() else [])
  live others = everyone.filter(person => not @drawn.has(person.id))

  <label class="head">
    "Descendants of"
    <select value={@head} on.change={router.replace("/family?head={value}")}>
      for person in everyone if person.id == @head or not person.children.is_empty() {
        <option value={person.id}>{person.distinct_name}</option>
      }
    </select>
  </label>
  if @chart is some(chart) {
    <ul class="chart"><Limb branch={chart} people={@people} above={none}/></ul>
  }
  if not @others.is_empty() {
    <section class="stack others">
      <h2>"Elsewhere in the family"</h2>
      <div class="row">
        for person in @others { <Tag person={person}/> }
      </div>
    </section>
  }
}

view Limb(branch: Branch, people: People, above: Listed?) {
  <li>
    <div class="household">
      if above is some(parent) {
        <OtherParents child={branch.person} parent={parent} people={people}/>
      }
      <Tag person={branch.person}/>
      for spouse in branch.spouses {
        <div class="spouse"><span class="married">"married to"</span><Tag person={spouse}/></div>
      }
    </div>
    if not branch.children.is_empty() {
      <ul>
        for child in branch.children key child.person.id {
          <Limb branch={child} people={people} above={copy branch.person}/>
        }
      </ul>
    }
  </li>
}

// A child who hangs from a couple is taken to be theirs, so this speaks up when that isn't so.
view OtherParents(child: Listed, parent: Listed, people: People) {
  others = child.parents.filter(id => id != parent.id)

  if others != parent.spouses {
    names = others.filter_map(id => people.get(id)?.name)
    <small class="muted other-parents">"Child of {([parent.name] + names).join(" and ")}"</small>
  }
}

view Tag(person: Listed) {
  <div class="tag" class.you={person.relation == "you"} class.late={person.is_late}>
    <NameTag
      relative={Relative {
        id: person.id,
        name: person.name,
        relation: person.relation,
        distinct_name: person.distinct_name,
      }}
    />
    if person.is_late { <small class="muted">"late"</small> }
  </div>
}
