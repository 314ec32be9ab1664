// The replies under a post, and the form for another.
import icons { Icon }
import widgets/dialog
import widgets/relative_time { RelativeTime }
import ../../src/news { FullStory }
import ../../src/replies { ShownReply }
import ./relatives { NameTag }

pub view ReplyThread(full: FullStory, thread: [ShownReply]) {
  <article class="card stack">
    <h2>"Replies"</h2>
    if thread.is_empty() { <p class="muted">"Nobody has replied yet."</p> }
    for reply in thread { <ReplyRow post_id={full.story.id} reply={reply}/> }
    <ReplyForm full={full}/>
  </article>
}

view ReplyRow(post_id: Str, reply: ShownReply) {
  fn remove() {
    if await dialog.confirm("Remove this reply?", accept: "Remove it", is_destructive: true) {
      await Server.replies.remove(post_id, reply.id)
    }
  }

  <div class="reply">
    <div class="person-row">
      <NameTag relative={reply.writer}/>
      <small class="fact muted">
        <RelativeTime at={reply.at} is_past={true}/>
        if reply.may_remove {
          <button
            class="ghost icon small"
            aria-label="Remove {reply.writer.name}'s reply"
            on.click={await remove()}
          >
            <Icon name={icons.trash}/>
          </button>
        }
      </small>
    </div>
    <p class="message">{reply.text}</p>
    if reply.is_among_elders {
      <small class="fact muted"><Icon name={icons.lock}/>"Between the host and the elders"</small>
    }
  </div>
}

view ReplyForm(full: FullStory) {
  live is_held = full.story.awaited > 0

  // This stays ticked if the post goes out while a private reply is being typed.
  var is_among_elders = full.story.awaited > 0

  <form
    on.submit={
      await Server.replies.add(full.story.id, @is_among_elders, form)
      form.reset()
    }
  >
    <div>
      <textarea name="text" aria-label="Your reply" placeholder="Write a reply" required></textarea>
    </div>
    <div class="row">
      <button>"Reply"</button>
      if full.my_part != :reader and not full.elders.is_empty() {
        <label class="end">
          <input type="checkbox" checked={edit @is_among_elders} disabled={@is_held}/>
          "Only for the host and the elders"
        </label>
      }
    </div>
  </form>
}
