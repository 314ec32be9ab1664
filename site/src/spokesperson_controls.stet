// What a host sees under an elder who hasn't heard.
import calls
import widgets/dialog { Dialog }
import ../../src/addressee { Addressee }
import ../../src/family
import ../../src/kinship { Relative }
import ../../src/news { Story }
import ../../src/person { PersonId }
import ../../src/revising
import ./layout { FormButtons }
import ./relatives { could_speak_for, obstacle, PersonField }
import ./stories

pub view SpokespersonControls(
  story: Story,
  elder: Relative,
  is_living: Bool,
  current: Addressee?,
  locked_out: [PersonId],
) {
  var is_choosing = false
  live decision = calls.deciding_on(current?.relative.id)

  fn change(named: PersonId?) {
    await Server.revising.change_spokesperson(story.id, elder.id, @decision.seen, named)
    @is_choosing = false
  }

  if not is_living {
    <small class="danger spokesperson-controls">"{elder.name} can no longer be told."</small>
  } else if current is some(spokesperson)
      and why_not_confirm(spokesperson, locked_out) is some(why) {
    <small class="danger spokesperson-controls">{why}</small>
  }
  if not stories.is_held(story) or (current is none and not is_living) { return }
  <div class="row spokesperson-controls">
    if current is none {
      <button
        class="small"
        aria-label="Name a spokesperson for {elder.distinct_name}"
        on.click={@is_choosing = true}
      >
        "Name a spokesperson"
      </button>
    } else {
      if is_living {
        <button
          class="small"
          aria-label="Replace spokesperson for {elder.distinct_name}"
          on.click={@is_choosing = true}
        >
          "Replace spokesperson"
        </button>
      }
      <button
        class="small ghost"
        aria-label="Drop spokesperson for {elder.distinct_name}"
        on.click={await change(none)}
      >
        "Drop"
      </button>
    }
  </div>
  if @is_choosing and is_living {
    <Choosing elder={elder} on.choose={await change(value)} on.close={@is_choosing = false}/>
  }
}

// The host is given one reason. A late spokesperson couldn't confirm even if they could sign in.
fn why_not_confirm(spokesperson: Addressee, locked_out: [PersonId]) -> Text? {
  name = spokesperson.relative.name
  match obstacle(spokesperson, locked_out) {
    some(:no_account) => "{name} has no account."
    _ if not spokesperson.is_living => "{name} has passed on."
    some(:locked_out) => "{name} can't sign in."
    none => none
  }
}

view Choosing(elder: Relative, on.choose: PersonId, on.close) {
  live everyone = Server.family.everyone()

  fn choose(named: PersonId) { await on.choose(named) }

  <Dialog aria-label="A spokesperson" on.close={on.close()}>
    // allow(unchecked-edit): Its field starts empty, and the call says whom the host was shown.
    <form on.submit={await choose(form)}>
      <h2>"Who will tell {elder.distinct_name}?"</h2>
      <p>
        "They need an account, and will see this news at once. Naming them opens none of the replies so far."
      </p>
      <PersonField
        label="Spokesperson"
        name="named"
        people={could_speak_for(@everyone else [], elder.id)}
      />
      <FormButtons submit="Name them" on.cancel={on.close()}/>
    </form>
  </Dialog>
}
