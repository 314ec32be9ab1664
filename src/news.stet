// Reading the news, and acknowledging it as an elder.
import calls { Seen }
import text_search
import server/backend { Now, Tx, User }
import ./access { OpenPost, Part }
import ./audience
import ./hosting { addressee, Addressee }
import ./kinship { Kinship, Relative }
import ./kinship_rules { introduces }
import ./notices
import ./post { Words }
import ./state { State }

// `awaited` is how many elders it's still held for, so it's 0 once the post is out.
pub data Story {
  key id: Text,
  writer: Relative,
  words: Words,
  arrived_at: Moment,
  gathers_at: Moment?,
  is_new: Bool,
  awaited: Int,
  needs_my_acknowledgment: Bool,
}

fn Story.new(db: State, kin: Kinship, open: OpenPost) -> Story {
  post = open.post
  Story {
    id: open.id,
    writer: kin.relative(post.host),
    words: open.words,
    arrived_at: post.arrival_for(open.reader),
    gathers_at: open.words.gathering?.starts_at(),
    is_new: open.part() != :host and not db.receipts.has((open.id, open.reader)),
    awaited: if post.is_out() { 0 } else { post.elders.count(elder => post.awaits(elder)) },
    needs_my_acknowledgment: post.awaits(open.reader),
  }
}

// It's the user's turn, and the post's host is introduced to them by the saved ties.
spec fn is_rightly_shown(db: State, user: User, story: Story) -> Bool {
  access.may_see(db, user, story.id)
    and db.posts.row(story.id) is some(post)
    and introduces(db.family_tree(), db.places.row(user.id), post.host, story.writer)
}

// No post is listed twice.
spec fn are_rightly_listed(db: State, user: User, stories: [Story]) -> Bool {
  every i in 0..stories.size {
    is_rightly_shown(db, user, stories[i]) and every j in 0..i { stories[i].id != stories[j].id }
  }
}

fn stories_for(db: State, user: User) -> List<Story> {
  claim are_rightly_listed(db, user, result)
  claim every id: Text {
    if access.may_see(db, user, id) {
      any story in result { story.id == id }
    }
  }

  kin = access.family(db, user)
  access.posts(db, user).map(open => Story(db, kin, open))
}

pub data Feed { stories: List<Story>, has_older: Bool }

pub type PageNumber = Int where 1 <= it <= 1_000_000

const page_size = 20

// What's waiting for the reader's acknowledgment comes first, and then the newest.
export query feed(user: User, db: State, search: Text, page: PageNumber) -> Feed {
  claim succeeds and are_rightly_listed(db, user, result.stories)

  var stories = stories_for(db, user)
  stories.retain(story => matches(story, search))
  stories.sort_by(story => (not story.needs_my_acknowledgment, -story.arrived_at.ms()))
  (start, end) = (min((page - 1) * page_size, stories.size), min(page * page_size, stories.size))
  Feed { stories: stories[start..end], has_older: end < stories.size }
}

fn matches(story: Story, search: Str) -> Bool {
  Story { writer, words, .. } = story
  search.is_blank()
    or text_search.contains("{writer.name} {words.headline} {words.message}", search.trim())
}

export query coming_up(user: User, db: State, now: Now) -> List<Story> {
  claim succeeds and are_rightly_listed(db, user, result)

  var stories = stories_for(db, user)
  stories.retain(story => story.gathers_at is some(start) and start > now)
  stories.sorted_by(story => story.gathers_at else now)
}

pub data Elder { addressee: Addressee, has_heard: Bool }

pub data FullStory {
  story: Story,
  my_part: Part,
  audience: List<Text>,
  elders: List<Elder>,
  was_released: Bool,
  was_edited: Bool,
}

export query one(user: User, db: State, id: Text) -> FullStory {
  claim succeeds == access.may_see(db, user, id)
  claim if succeeds {
    result.story.id == id and is_rightly_shown(db, user, result.story)
  }

  (open, kin) = (access.post(db, user, id), access.family(db, user))
  post = open.post
  FullStory {
    story: Story(db, kin, open),
    my_part: open.part(),
    audience: post.groups.map(group => audience.describe(kin.tree, group)),
    elders: open.elders_shown().map(elder => Elder {
      addressee: addressee(db, kin, elder),
      has_heard: post.acknowledged.has(elder),
    }),
    was_released: post.released_at is not none and post.hears_first(open.reader),
    was_edited: post.edited_at is some(at) and at > post.arrival_for(open.reader),
  }
}

// `seen` is what the elder read, so they can't acknowledge an edit unread.
export mutation acknowledge(user: User, edit db: State, edit tx: Tx, id: Text, seen: Seen<Words>) {
  claim if succeeds {
    db.places.row(user.id) is some(me)
      and db.posts.row(id) is some(saved)
      and saved.elders.has(me)
      and saved.acknowledged.has(me)
  }

  open = access.post_to_acknowledge(db, user, id)
  seen.check_unchanged(open.words)
  if not open.post.awaits(open.reader) { return }
  db.acknowledge_post(id, open.reader, tx.now)
  notices.send_for(db, edit tx, id, open.post)
}
