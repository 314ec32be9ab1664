// The replies under a post, and the form for another.
import drafts
import editing { Draft }
import icons { Icon }
import widgets/dialog
import widgets/relative_time { RelativeTime }
import ../../src/news { FullStory }
import ../../src/post { Message }
import ../../src/replies { ShownReply }
import ./relatives { NameTag }

pub view ReplyThread(full: FullStory, thread: [ShownReply]) {
  <article class="card stack">
    <h2>"Replies"</h2>
    if thread.is_empty() { <p class="muted">"Nobody has replied yet."</p> }
    for reply in thread { <ReplyRow post_id={full.story.id} reply={reply}/> }
    <ReplyForm full={full}/>
  </article>
}

view ReplyRow(post_id: Str, reply: ShownReply) {
  fn remove() {
    if await dialog.confirm("Remove this reply?", accept: "Remove it", is_destructive: true) {
      await Server.replies.remove(post_id, reply.id)
    }
  }

  <div class="reply">
    <div class="person-row">
      <NameTag relative={reply.writer}/>
      <small class="fact muted">
        <RelativeTime at={reply.at} is_past={true}/>
        if reply.may_remove {
          <button
            class="ghost icon small"
            aria-label="Remove {reply.writer.name}'s reply"
            on.click={await remove()}
          >
            <Icon name={icons.trash}/>
          </button>
        }
      </small>
    </div>
    <p class="message">{reply.text}</p>
    if reply.is_among_elders {
      <small class="fact muted"><Icon name={icons.lock}/>"Between the host and the elders"</small>
    }
  </div>
}

// These are one draft, so that a reply can't come back after a reload without its privacy.
data Writing { text: Message, is_among_elders: Bool = false }

view ReplyForm(full: FullStory) {
  live is_held = full.story.awaited > 0

  // The box stays as it is if the post goes out meanwhile, and from one reply to the next.
  var starts_private = full.story.awaited > 0
  var draft = Draft<Writing>.blank().preset((edit new) => new.is_among_elders.set(@starts_private))

  fn send(writing: Writing) {
    await Server.replies.add(full.story.id, writing.is_among_elders, writing.text)
    @starts_private = writing.is_among_elders
  }

  <form
    edits={edit @draft}
    key={full.story.id}
    on.submit={
      await send(form)
      form.reset()
    }
  >
    <div>
      <textarea
        aria-label="Your reply"
        placeholder="Write a reply"
        value={edit @draft.text}
        required
      ></textarea>
    </div>
    <div class="row">
      <button>"Reply"</button>
      if full.my_part != :reader and not full.elders.is_empty() {
        <label class="end">
          <input type="checkbox" checked={edit @draft.is_among_elders} disabled={@is_held}/>
          "Only for the host and the elders"
        </label>
      }
    </div>
    <drafts.Autosave name="reply"/>
  </form>
}
