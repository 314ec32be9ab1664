// What only a post's host sees beside it.
import calls
import icons { Icon }
import router
import widgets/dialog
import ../../src/hosting
import ../../src/news { Story }

pub view HostPanel(story: Story) {
  <article class="card stack">
    <h2>"Your post"</h2>
    <div class="row"><TakeDownButton story={story}/></div>
  </article>
}

pub view ReleaseButton(story: Story) {
  live decision = calls.deciding_on(story.words)

  fn release() {
    detail = "The family will see it before every elder has acknowledged it. This can't be undone."
    if await dialog.confirm("Release this news now?", detail: detail, accept: "Release it") {
      await Server.hosting.release(story.id, @decision.seen)
    }
  }

  <small class="muted">"If you've told them in person or by phone, you needn't wait."</small>
  <button on.click={await release()}><Icon name={icons.send}/>"Release to the family"</button>
}

view TakeDownButton(story: Story) {
  live decision = calls.deciding_on(story.words)

  fn take_down() {
    detail = "It will be deleted for everyone. This can't be undone."
    if await dialog.confirm(
      "Take this news down?",
      detail: detail,
      accept: "Take it down",
      is_destructive: true,
    ) {
      await Server.hosting.take_down(story.id, @decision.seen)
      router.replace("/")
    }
  }

  <button class="ghost" on.click={await take_down()}><Icon name={icons.trash}/>"Take down"</button>
}
