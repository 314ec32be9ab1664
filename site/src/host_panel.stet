// What only a post's host sees beside it.
import calls
import icons { Icon }
import locale
import router
import widgets/dialog
import ../../src/hosting
import ../../src/news { Story }
import ../../src/person { PersonId }
import ../../src/receipts { Delivery }
import ../../src/revising { Drift }
import ./gathering_views { call_off_warning }
import ./relatives { NameTag, obstacle }

pub view HostPanel(story: Story, locked_out: [PersonId]) {
  live drift = Server.revising.drift(story.id)
  live deliveries = Server.receipts.deliveries(story.id)

  <article class="card stack">
    <h2>"Your post"</h2>
    <div class="row">
      <a class="button" href="/news/{story.id}/edit"><Icon name={icons.pencil}/>"Edit"</a>
      <TakeDownButton story={story}/>
    </div>
    if @deliveries is some(deliveries) {
      <Deliveries deliveries={deliveries} locked_out={locked_out}/>
    }
    if @drift is some(drift) and drift.added.size + drift.dropped.size > 0 {
      <DriftNotice id={story.id} drift={drift}/>
    }
  </article>
}

view Deliveries(deliveries: [Delivery], locked_out: [PersonId]) {
  <details>
    <summary>"Opened by {deliveries.count(it => it.is_opened)} of {deliveries.size}"</summary>
    <div class="stack roll">
      for delivery in deliveries key delivery.addressee.relative.id {
        <div class="person-row">
          <NameTag relative={delivery.addressee.relative}/>
          if delivery.is_opened {
            <span class="badge success">"Opened"</span>
          } else {
            <span class="badge">
              {obstacle(delivery.addressee, locked_out)?.badge else "Not yet"}
            </span>
          }
        </div>
      }
    </div>
  </details>
}

view DriftNotice(id: Str, drift: Drift) {
  live decision = calls.deciding_on(drift)

  <div class="notice stack drift">
    <h3>"The family tree has changed"</h3>
    if not drift.added.is_empty() {
      <p>"Now in this audience: {locale.list(drift.added.map(it => it.name))}"</p>
    }
    if not drift.dropped.is_empty() {
      <p>"No longer in it: {locale.list(drift.dropped.map(it => it.name))}"</p>
    }
    if drift.refusal is some(why) {
      <p><b>"{why} Its readers stay as they are."</b></p>
    } else {
      <button on.click={await Server.revising.readdress(id, @decision.seen)}>
        "Update who gets this"
      </button>
    }
  </div>
}

pub view ReleaseButton(story: Story) {
  live decision = calls.deciding_on(story.words)

  fn release() {
    detail = "The family will see it before every elder has acknowledged it. This can't be undone."
    if await dialog.confirm("Release this news now?", detail: detail, accept: "Release it") {
      await Server.hosting.release(story.id, @decision.seen)
    }
  }

  <small class="muted">"If you've told them in person or by phone, you needn't wait."</small>
  <button on.click={await release()}><Icon name={icons.send}/>"Release to the family"</button>
}

view TakeDownButton(story: Story) {
  live decision = calls.deciding_on(story.words)

  fn take_down() {
    var detail = "It will be deleted for everyone, with its replies. This can't be undone."

    // It may have begun since the screen was drawn, and the server's clock decides that.
    if story.words.gathering is not none and (await Server.receipts.guest_list(story.id)).is_open {
      detail += " {call_off_warning(story)}"
    }

    if await dialog.confirm(
      "Take this news down?",
      detail: detail,
      accept: "Take it down",
      is_destructive: true,
    ) {
      await Server.hosting.take_down(story.id, @decision.seen)
      router.replace("/")
    }
  }

  <button class="ghost" on.click={await take_down()}><Icon name={icons.trash}/>"Take down"</button>
}
