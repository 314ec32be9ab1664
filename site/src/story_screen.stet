// One post in full, with what its host, elders, spokespeople and readers can each do.
import icons { Icon }
import ../../src/hosting
import ../../src/news { Elder, FullStory }
import ../../src/person { PersonId }
import ../../src/receipts
import ../../src/replies
import ./acknowledging { Acknowledging }
import ./gathering_views { WhenAndWhere }
import ./guest_list { Guests }
import ./host_panel { HostPanel, ReleaseButton }
import ./layout { Shell }
import ./news_screen { Byline }
import ./relatives { NameTag, obstacle }
import ./reply_thread { ReplyThread }
import ./spokesperson_controls { SpokespersonControls }
import ./stories
import ./tapping

view StoryScreen(id: Text) at "/news/{id}" in Shell {
  live full = await Server.news.one(id)
  live guest_list = await Server.receipts.guest_list(id)
  live thread = await Server.replies.list(id, none)
  live story = @full.story
  live taps = tapping.elder_taps(".letter")

  task mark_opened {
    run while @story.is_new

    await Server.receipts.mark_opened(id)
  }

  <title>{@story.words.headline}</title>
  <div class="with-aside">
    <div class="stack">
      // `taps` finds this by its class, and needs every button for an elder to be below it.
      <article class="card letter">
        <Byline story={@story}/>
        <h1>{@story.words.headline}</h1>
        <p class="message">{@story.words.message}</p>
        if @story.words.gathering is some(gathering) {
          <WhenAndWhere gathering={gathering} starts_at={@story.gathers_at}/>
        }
        <p class="fact muted audience">
          <Icon name={icons.users}/>"To: {@full.audience.join(" · ")}"
          if @full.was_edited { <span class="badge">"Edited"</span> }
        </p>
      </article>
      <Acknowledging full={@full} taps={@taps}/>
      if @story.words.gathering is not none {
        <Guests story={@story} list={@guest_list} taps={@taps}/>
      }
    </div>
    <aside class="stack">
      if @full.my_part is :host { <HostsAside full={@full}/> } else { <Elders full={@full}/> }
    </aside>
    <ReplyThread full={@full} opening={@thread}/>
  </div>
}

// Only the host is shown who can't sign in.
view HostsAside(full: FullStory) {
  live locked_out = Server.hosting.locked_out()

  <Elders full={full} locked_out={@locked_out else []}/>
  <HostPanel story={full.story} locked_out={@locked_out else []}/>
}

view Elders(full: FullStory, locked_out: [PersonId] = []) {
  live is_held = stories.is_held(full.story)

  if full.elders.is_empty() { return }
  <article class="card stack elders">
    <hgroup>
      <h2>
        if full.my_part is :reader { "Elders who have heard" } else { "The elders hear first" }
      </h2>
      if @is_held {
        <p>
          "{full.elders.size - full.story.awaited} of {full.elders.size} acknowledged. The wider family can't see this yet."
        </p>
      } else if full.was_released {
        <p>"The host released this to the family without waiting."</p>
      } else if full.my_part != :reader {
        <p>"All have heard, and it has gone out to the family."</p>
      }
    </hgroup>
    for elder in full.elders key elder.addressee.relative.id {
      <ElderRow elder={elder} locked_out={locked_out}/>
      if full.my_part is :host and elder.hearing is :not_yet {
        <SpokespersonControls
          story={full.story}
          elder={elder.addressee.relative}
          is_living={elder.addressee.is_living}
          current={elder.through}
          locked_out={locked_out}
        />
      }
    }
    if full.my_part is :host and @is_held { <ReleaseButton story={full.story}/> }
  </article>
}

view ElderRow(elder: Elder, locked_out: [PersonId]) {
  live heard: Text = if elder.through is some(it) {
    "Heard through {it.relative.name}"
  } else {
    "Heard"
  }

  <div class="person-row" class.spoken-for={elder.through is not none}>
    <NameTag relative={elder.addressee.relative}/>
    if elder.hearing is :heard {
      <span class="badge success"><Icon name={icons.check}/>{@heard}</span>
    } else if elder.hearing is :before_edit {
      <span class="badge">"{@heard} before the edit"</span>
    } else if elder.through is some(through) {
      <span class="badge warning">"Waiting for {through.relative.name}"</span>
    } else if obstacle(elder.addressee, locked_out) is some(found) {
      <span class="badge">{found.badge}</span>
    } else {
      <span class="badge warning">"Waiting"</span>
    }
  </div>
}
