// One person: how the reader is related to them, and their parents, spouses and children.
import avatar { Avatar }
import calls
import icons { Icon }
import router
import widgets/dialog
import ../../src/account
import ../../src/family
import ../../src/kinship { Relative }
import ../../src/membership
import ../../src/paths { Step }
import ../../src/recording { Details }
import ./layout { Shell }
import ./person_forms { AddTieDialog, EditPersonDialog }
import ./relatives { NameTag }

view PersonScreen(id: Int) at "/family/{id}" in Shell {
  live me = await Server.account.me()
  live profile = await Server.family.profile(id)
  live details = @profile.details

  <title>{@details.name}</title>
  <header class="profile">
    <Avatar name={@details.name}/>
    <hgroup>
      <h1>{@details.name}</h1>
      <p>
        if @details.is_late { "In loving memory" } else { {@details.home} }
      </p>
    </hgroup>
    if @me.is_organizer { <OrganizerButtons id={id} details={@details}/> }
  </header>
  if @me.place is none and not @details.is_late {
    <TakePlace id={id} name={@profile.distinct_name}/>
  }
  if @me.place is some(place) and place != id { <Connection chain={@profile.chain}/> }
  <div class="columns ties">
    for step in [Step.parent, Step.spouse, Step.child] key step {
      <Ties id={id} profile={@profile} step={step} may_change={@me.is_organizer}/>
    }
  </div>
}

view Connection(chain: [Relative]) {
  <article class="card stack">
    <h2>"How you're related"</h2>
    if chain.is_empty() {
      <p class="muted">"No connection between you has been recorded yet."</p>
    } else {
      <ol class="chain">
        for relative in chain { <li><NameTag relative={relative}/></li> }
      </ol>
    }
  </article>
}

view Ties(id: Int, profile: family.Profile, step: Step, may_change: Bool) {
  var is_adding = false

  fn untie(other: Relative) {
    question = "Remove {other.name} as a {step.name} of {profile.details.name}?"
    if await dialog.confirm(
      question,
      detail: "They'll both stay in the tree.",
      accept: "Remove the tie",
    ) {
      await Server.recording.untie(id, step, other.id)
    }
  }

  <article class="card stack ties-{step.name}">
    (heading, relatives) = match step {
      :parent => ("Parents", copy profile.parents)
      :spouse => ("Married to", copy profile.spouses)
      :child => ("Children", copy profile.children)
    }
    <h2>{heading}</h2>
    if relatives.is_empty() { <p class="muted">"None recorded."</p> }
    for relative in relatives {
      <div class="person-row">
        <NameTag relative={relative}/>
        if may_change {
          <button
            class="ghost icon small"
            aria-label="Remove the tie to {relative.name}"
            on.click={await untie(relative)}
          >
            <Icon name={icons.x}/>
          </button>
        }
      </div>
    }
    if may_change {
      <button class="small" on.click={@is_adding = true}>
        <Icon name={icons.plus}/>"Add a {step.name}"
      </button>
    }
    if @is_adding {
      <AddTieDialog
        id={id}
        name={profile.distinct_name}
        step={step}
        spouses={profile.spouses}
        on.close={@is_adding = false}
      />
    }
  </article>
}

view OrganizerButtons(id: Int, details: Details) {
  live decision = calls.deciding_on(details)
  var is_editing = false

  fn remove() {
    detail = "This is for someone who was recorded by mistake. Their ties go too."
    if await dialog.confirm(
      "Remove {details.name}?",
      detail: detail,
      accept: "Remove them",
      is_destructive: true,
    ) {
      await Server.recording.remove_person(id, @decision.seen)
      router.replace("/family")
    }
  }

  <button class="ghost" on.click={@is_editing = true}><Icon name={icons.pencil}/>"Edit"</button>
  <button class="ghost" on.click={await remove()}><Icon name={icons.trash}/>"Remove"</button>
  if @is_editing {
    <EditPersonDialog id={id} details={details} on.close={@is_editing = false}/>
  }
}

view TakePlace(id: Int, name: Str) {
  fn take_place() {
    if await dialog.confirm(
      "Are you {name}?",
      detail: "This can't be changed later.",
      accept: "Yes, I am",
    ) {
      await Server.membership.take_place(id)
    }
  }

  <div class="notice row">
    <p>"To post and read news, say who you are in the tree."</p>
    <button class="primary end" on.click={await take_place()}>"This is me"</button>
  </div>
}
