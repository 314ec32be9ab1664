// The replies under a post, and the form for another.
import calls
import drafts
import editing { Draft }
import icons { Icon }
import widgets/dialog
import widgets/relative_time { RelativeTime }
import ../../share/paging { replies_per_page }
import ../../src/news { FullStory }
import ../../src/post { Bookmark, Message }
import ../../src/replies { PageOfIds, ShownReply, Thread }
import ./relatives { NameTag }
import ./stories

// `opening` is what the screen came with. Which replies are shown is always one answer from the
// server, so none can be doubled or skipped, and one that's removed goes from any page.
pub view ReplyThread(full: FullStory, opening: Thread) {
  var start: Bookmark? = none
  var kept = Map<Text, ShownReply>()
  live latest = Server.replies.list(full.story.id, @start)
  live known = calls.keep_previous(@latest)
  live thread = @known.value else opening
  live shown = @thread.earlier_ids.filter_map(id => @kept.get(id)) + @thread.newest
  live missing = @thread.earlier_ids.filter(id => not @kept.has(id)).reversed()

  // So that a reply stays on the screen when a new one pushes it out of the newest page.
  task keep_shown {
    restart on @thread

    @kept = Map.of(@shown, reply => (reply.id, reply))
  }

  <article class="card stack">
    <h2>"Replies"</h2>
    if @shown.is_empty() { <p class="muted">"Nobody has replied yet."</p> }
    if @thread.next_start is some(next) {
      <button on.click={@start = next}>"Show earlier replies"</button>
    }
    if not @missing.is_empty() {
      <Fetching post_id={full.story.id} missing={@missing} kept={edit @kept}/>
    }
    for reply in @shown {
      <ReplyRow post_id={full.story.id} reply={reply} circle={inner_circle(full)}/>
    }
    <ReplyForm full={full}/>
  </article>
}

// Who reads a private reply.
fn inner_circle(full: FullStory) -> Text {
  if full.has_spokespeople {
    "the host, the elders and their spokespeople"
  } else {
    "the host and the elders"
  }
}

// Adds the missing replies to `kept`, a page at a time.
view Fetching(post_id: Str, missing: [Text], edit kept: Map<Text, ShownReply>) {
  live ids = PageOfIds.of(missing[..min(missing.size, replies_per_page)]) else never
  live page = Server.replies.with_ids(post_id, @ids)

  task keep_page {
    restart on @page

    for reply in @page else [] { @kept[reply.id] = reply }
  }

  <p class="muted" role="status">"Loading earlier replies…"</p>
}

view ReplyRow(post_id: Str, reply: ShownReply, circle: Str) {
  fn remove() {
    if await dialog.confirm("Remove this reply?", accept: "Remove it", is_destructive: true) {
      await Server.replies.remove(post_id, reply.id)
    }
  }

  <div class="reply">
    <div class="person-row">
      <NameTag relative={reply.writer}/>
      <small class="fact muted">
        <RelativeTime at={reply.at} is_past={true}/>
        if reply.may_remove {
          <button
            class="ghost icon small"
            aria-label="Remove {reply.writer.name}'s reply"
            on.click={await remove()}
          >
            <Icon name={icons.trash}/>
          </button>
        }
      </small>
    </div>
    <p class="message">{reply.text}</p>
    if reply.is_among_elders {
      <small class="fact muted"><Icon name={icons.lock}/>"Between {circle}"</small>
    }
  </div>
}

// These are one draft, so that a reply can't come back after a reload without its privacy.
data Writing { text: Message, is_among_elders: Bool = false }

view ReplyForm(full: FullStory) {
  live is_held = stories.is_held(full.story)

  // The box stays as it is if the post goes out meanwhile, and from one reply to the next.
  var starts_private = stories.is_held(full.story)
  var draft = Draft<Writing>.blank().preset((edit new) => new.is_among_elders.set(@starts_private))

  fn send(writing: Writing) {
    await Server.replies.add(full.story.id, writing.is_among_elders, writing.text)
    @starts_private = writing.is_among_elders
  }

  <form
    edits={edit @draft}
    key={full.story.id}
    on.submit={
      await send(form)
      form.reset()
    }
  >
    <div>
      <textarea
        aria-label="Your reply"
        placeholder="Write a reply"
        value={edit @draft.text}
        required
      ></textarea>
    </div>
    <div class="row">
      <button>"Reply"</button>

      // A spokesperson who was dropped may still have a private draft, which only they can unmark.
      if (full.my_part != :reader and not full.elders.is_empty())
          or @draft.is_among_elders.value() == true {
        <label class="end">
          <input type="checkbox" checked={edit @draft.is_among_elders} disabled={@is_held}/>
          "Only for {inner_circle(full)}"
        </label>
      }
    </div>
    <drafts.Autosave name="reply"/>
  </form>
}
