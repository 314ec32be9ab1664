// Where a host writes news, addresses it and names its elders.
import calls
import drafts
import editing { Draft }
import router
import ../../src/account
import ../../src/addressee { Addressee }
import ../../src/family
import ../../src/hosting { Address, Groups, Preview }
import ../../src/person { PersonId }
import ../../src/post { Words }
import ./address_fields { Addressing, AudiencePicker, ElderPicker, LeftOut }
import ./layout { Shell }
import ./relatives { NameTag, obstacle }
import ./words_fields { WordsFields }

// The whole form is one draft, so that a reload can't bring back the words without the elders.
data Composition { words: Words, to: Addressing }

view ComposeScreen() at "/share" in Shell {
  live me = await Server.account.me()
  live everyone = await Server.family.everyone()
  live locked_out = await Server.hosting.locked_out()
  var draft = Draft<Composition>.blank()
  var typed_elder = ""
  live groups = Groups.of(@draft.to.choices.filter_map(choice => choice.value()?.group())) else []
  live elders = @draft.to.elders.filter_map(elder => elder.text().to_int())
  live pairs = @draft.to.spokespeople.filter_map(row => row.value()?.ids())
  live spokespeople = Map.of(@pairs, pair => pair)
  live latest = Server.hosting.preview(@groups, @elders, @spokespeople.values())
  live preview = calls.keep_previous(@latest)

  fn send(composed: Composition) -> Text {
    // A host who has only typed an elder's name would expect the post to be held. A reload empties
    // the field and keeps the draft, and Discard does the opposite.
    for name in [@typed_elder, composed.to.unpicked_elder] {
      if not name.is_blank() {
        fail calls.invalid("Pick “{name}” from the list of elders, or clear that field.")
      }
    }

    previewed = @preview.value?.readers.map(reader => reader.relative.id) else []
    await Server.hosting.publish(
      Address { groups: @groups, previewed, elders: @elders, spokespeople: @spokespeople },
      composed.words,
    )
  }

  <title>"Share news"</title>
  <h1>"Share news"</h1>
  <form
    class="with-aside"
    edits={edit @draft}
    key={0}
    on.submit={
      id = await send(form)
      form.reset()
      router.replace("/news/{id}")
    }
  >
    // Enter presses a form's first button. This one stops it from sending news that isn't ready.
    <button hidden disabled>"Not yet"</button>
    <div class="stack">
      <div class="card stack">
        <h2>"What's the news?"</h2><WordsFields words={edit @draft.words}/>
      </div>
      <div class="card stack">
        <h2>"Who is it for?"</h2>
        <AudiencePicker to={edit @draft.to} everyone={@everyone}/>
      </div>
      <ElderPicker
        to={edit @draft.to}
        typed={edit @typed_elder}
        people={@everyone.filter(it => not it.is_late and it.id != @me.place)}
        everyone={@everyone}
      />
    </div>
    <aside class="card stack">
      <h2>"How it will travel"</h2>
      if @preview.value is some(preview) {
        <Journey preview={preview} spokespeople={@spokespeople} locked_out={@locked_out}/>
      }
      for person in @preview.value?.left_out else [] {
        <LeftOut to={edit @draft.to} person={person} is_stale={@latest is none}/>
      }
      <button class="primary" disabled={@latest is none}>
        if @elders.is_empty() { "Send to the audience now" } else { "Send to the elders first" }
      </button>
      <drafts.Autosave name="news"/>
    </aside>
  </form>
}

// `spokespeople` is by elder.
view Journey(preview: Preview, spokespeople: Map<PersonId, PersonId>, locked_out: [PersonId]) {
  live others = preview.spokespeople.filter(it => not preview.elders.has(it))
  live first = preview.elders + @others
  live later = preview.readers.filter(reader => not @first.has(reader))
  live able = @first.filter(it => obstacle(it, locked_out) is none).map(it => it.relative.id)

  if not preview.elders.is_empty() {
    <div class="notice stack first">
      <h3>
        "First, {preview.elders.size.with_noun("elder", "elders")}"
        if not @others.is_empty() {
          " and {@others.size.with_noun("spokesperson", "spokespeople")}"
        }
      </h3>
      <Addressees people={@first} locked_out={locked_out}/>
      stuck = preview.elders.filter(elder => {
        elder.is_living
          and not @able.any(
            id => id == elder.relative.id or id == spokespeople.get(elder.relative.id)
          )
      })

      if not stuck.is_empty() {
        which = if stuck.any(it => it.has_account) {
          "who can't sign in"
        } else {
          "with no account"
        }
        <small>
          "An elder {which} can't acknowledge it. Name a spokesperson who can sign in, to carry it to them."
        </small>
      }
    </div>
  }
  if preview.readers.is_empty() {
    <p class="muted">"Nobody is in the audience yet."</p>
  } else if not @later.is_empty() {
    <h3>
      "{if preview.elders.is_empty() { "At once" } else { "Then" }}, {@later.size.with_noun("relative", "relatives")}"
    </h3>
    <div class="stack roll later"><Addressees people={@later} locked_out={locked_out}/></div>
  }
}

view Addressees(people: [Addressee], locked_out: [PersonId]) {
  for person in people key person.relative.id {
    <div class="person-row">
      <NameTag relative={person.relative} target="_blank"/>
      if obstacle(person, locked_out) is some(found) { <span class="badge">{found.badge}</span> }
    </div>
  }
}
