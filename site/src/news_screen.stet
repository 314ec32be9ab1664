// The first screen: the news that has reached this reader.
import icons { Icon }
import locale
import widgets/relative_time { RelativeTime }
import ../../src/account
import ../../src/news { PageNumber, Story }
import ./gathering_views { ComingUp, WhenAndWhere }
import ./layout { Shell }
import ./relatives { NameTag }
import ./stories

view NewsScreen(edit search: Text = "", edit page: PageNumber = 1) at "/" in Shell {
  live me = await Server.account.me()
  live feed = await Server.news.feed(@search, @page)
  live coming_up = await Server.news.coming_up()

  <header>
    <hgroup><h1>"Family news"</h1><p>"Akwaaba, {@me.name}"</p></hgroup>
    if @me.place is not none {
      <a class="button primary" href="/share"><Icon name={icons.megaphone}/>"Share news"</a>
    }
  </header>
  if @me.place is none {
    <FirstSteps/>
  } else {
    <div class="with-aside">
      <div class="stack">
        <input
          type="search"
          aria-label="Search the news"
          placeholder="Search the news"
          value={edit @search}
          on.input={@page = 1}
        />
        for story in @feed.stories { <StoryCard story={story}/> }
        if @feed.stories.is_empty() {
          <p class="empty">
            if @search.is_blank() {
              "No news has reached you yet."
            } else {
              "None of your news matches that."
            }
          </p>
        }
        <div class="row">
          if @page > 1 {
            <a href="/?search={@search}&page={@page - 1}">"Newer news"</a>
          }
          if @feed.has_older {
            <a class="end" href="/?search={@search}&page={@page + 1}">"Older news"</a>
          }
        </div>
      </div>
      <ComingUp gatherings={@coming_up}/>
    </div>
  }
}

view StoryCard(story: Story) {
  <article
    class="card story"
    class.for-elder={story.needs_my_acknowledgment or not story.to_tell.is_empty()}
  >
    <Byline story={story}/>
    <h2><a href="/news/{story.id}">{story.words.headline}</a></h2>
    <p class="excerpt">{story.words.message}</p>
    if story.words.gathering is some(gathering) {
      <WhenAndWhere gathering={gathering} starts_at={story.gathers_at}/>
    }
    if story.needs_my_acknowledgment {
      <p class="fact stage">
        <Icon name={icons.crown}/><b>"Open this to acknowledge it as an elder"</b>
      </p>
    } else if not story.to_tell.is_empty() {
      <p class="fact stage">
        <Icon name={icons.crown}/>
        <b>"Open this to carry it to {locale.list(story.to_tell.map(it => it.name))}"</b>
      </p>
    } else if stories.is_held(story) {
      <p class="fact stage">
        <Icon name={icons.hourglass}/>"Held for {story.awaited.with_noun("elder", "elders")}"
      </p>
    }
  </article>
}

pub view Byline(story: Story) {
  <div class="person-row byline">
    <NameTag relative={story.writer}/>
    <small class="muted fact">
      if story.is_new { <span class="badge primary">"New"</span> }
      <RelativeTime at={story.arrived_at} is_past={true}/>
    </small>
  </div>
}

// Only an organizer can be signed in without a place in the tree.
view FirstSteps() {
  <article class="card stack">
    <h2>"Set up your family"</h2>
    <ol>
      <li>"Add yourself to the family tree, and choose “This is me”."</li>
      <li>"Record who is whose parent or spouse."</li>
      <li>"Invite your relatives by email. Any of them can then share news."</li>
    </ol>
    <a class="button primary" href="/family">"Go to the family tree"</a>
  </article>
}
