// Where a host edits a post.
import calls
import editing { Draft }
import router
import ../../src/news { Story }
import ../../src/receipts
import ../../src/revising
import ./gathering_views { call_off_warning }
import ./layout { FormButtons, Shell }
import ./stories
import ./words_fields { WordsFields }

view RewordScreen(id: Text) at "/news/{id}/edit" in Shell {
  live full = await Server.news.one(id)
  live is_held = stories.is_held(@full.story)
  live decision = calls.deciding_on(@is_held)

  // As part of the form's key, this keeps what was typed for the elders from being put back after a
  // reload if the post has gone out since. It's quoted instead.
  var was_held = @is_held
  var draft = Draft.of(@full.story.words)

  <title>"Edit your news"</title>
  <h1>"Edit your news"</h1>
  <form
    class="card"
    edits={edit @draft}
    key={(id, @was_held)}
    on.submit={
      await Server.revising.reword(id, @decision.seen, form)
      router.return_to("/news/{id}")
    }
  >
    <WordsFields words={edit @draft}/>
    <p class="notice">
      if @is_held {
        "Any elder who has acknowledged this will be asked again."
      } else {
        "This has gone out, so the family will see your change at once."
      }
      if @full.story.words.gathering is not none {
        if @draft.gathering.is_on() {
          " If you change the gathering's time, everyone will have to answer again."
        } else {
          <CallOffWarning story={@full.story}/>
        }
      }
    </p>
    <FormButtons submit="Save" on.cancel={router.return_to("/news/{id}")}/>
  </form>
}

// The host is warned unless the server says that it has begun, so that a slow answer can't hide
// this.
view CallOffWarning(story: Story) {
  live guest_list = Server.receipts.guest_list(story.id)

  if @guest_list?.is_open != false { <b>" {call_off_warning(story)}"</b> }
}
