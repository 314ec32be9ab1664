// Reading the news, and acknowledging it as an elder or for one.
import calls { Seen }
import text_search
import server/backend { Now, Tx, User }
import ./access { OpenPost, Part }
import ./addressee { Addressee }
import ./audience
import ./gathering { Gathering }
import ./kinship { Kinship, Relative }
import ./kinship_rules { introduces }
import ./notices
import ./passing_on { check_can_be_told, check_is_living }
import ./person { PersonId }
import ./post { Hearing, Post, Words }
import ./state { State }
import ./tree { Tree }

// `awaited` is how many elders it's still held for, so it's 0 once the post is out.
pub data Story {
  key id: Text,
  writer: Relative,
  words: Words,
  arrived_at: Moment,
  gathers_at: Moment?,
  is_new: Bool,
  awaited: Int,
  needs_my_acknowledgment: Bool,
  to_tell: List<Relative>,
}

fn Story.new(db: State, kin: Kinship, open: OpenPost) -> Story {
  post = open.post
  Story {
    id: open.id,
    writer: kin.relative(post.host),
    words: open.words,
    arrived_at: post.arrival_for(open.reader),
    gathers_at: open.words.gathering?.starts_at(),
    is_new: open.part() != :host and not db.receipts.has((open.id, open.reader)),
    awaited: if post.is_out() { 0 } else { post.elders.count(elder => post.awaits(elder)) },
    needs_my_acknowledgment: can_acknowledge(db, open),
    to_tell: kin.relatives(db.elders_to_tell(post, open.reader)),
  }
}

fn can_acknowledge(db: State, open: OpenPost) -> Bool {
  open.post.awaits(open.reader) and db.life_of(open.reader) is :living
}

// It's the user's turn, and the post's host is introduced to them by the saved ties.
spec fn is_rightly_shown(db: State, user: User, story: Story) -> Bool {
  access.may_see(db, user, story.id)
    and db.posts.row(story.id) is some(post)
    and introduces(db.family_tree(), db.places.row(user.id), post.host, story.writer)
}

// No post is listed twice.
spec fn are_rightly_listed(db: State, user: User, stories: [Story]) -> Bool {
  every i in 0..stories.size {
    is_rightly_shown(db, user, stories[i]) and every j in 0..i { stories[i].id != stories[j].id }
  }
}

fn stories_for(db: State, user: User, ids: [Text]) -> List<Story> {
  proved require access.are_for(db, user, ids)
  claim succeeds and are_rightly_listed(db, user, result)

  kin = access.family(db, user)
  opened = ids.map(id => access.post(db, user, id))
  prove every i in 0..ids.size {
    opened[i].id == ids[i] and opened[i].post == db.posts.row(ids[i])
  }

  opened.map(open => Story(db, kin, open))
}

pub data Feed { stories: List<Story>, has_older: Bool }

pub type PageNumber = Int where 1 <= it <= 1_000_000

const page_size = 20

// What's waiting for the reader's acknowledgment or confirmation comes first, and then the newest.
export query feed(user: User, db: State, search: Text, page: PageNumber) -> Feed {
  claim succeeds and are_rightly_listed(db, user, result.stories)

  ids = ids_in_order(db, user, search)
  (start, end) = (min((page - 1) * page_size, ids.size), min(page * page_size, ids.size))
  Feed { stories: stories_for(db, user, ids[start..end]), has_older: end < ids.size }
}

fn ids_in_order(db: State, user: User, search: Str) -> List<Text> {
  claim succeeds and access.are_for(db, user, result)

  var ids = access.post_ids(db, user)
  if not search.is_blank() {
    (tree, wanted) = (db.family_tree(), text_search.fold(search.trim()))
    ids.retain(id => searched_text(tree, access.post(db, user, id)).contains(wanted))
  }

  ranks = Map.of(ids, id => (id, rank(db, access.post(db, user, id))))
  ids.sorted_by(id => ranks.get(id) else never)
}

fn rank(db: State, open: OpenPost) -> (Bool, Int) {
  is_waiting = can_acknowledge(db, open) or not db.elders_to_tell(open.post, open.reader).is_empty()
  (not is_waiting, -open.post.arrival_for(open.reader).ms())
}

fn searched_text(tree: Tree, open: OpenPost) -> Text {
  writer = tree.person(open.post.host)
  text_search.fold("{writer.name} {open.words.headline} {open.words.message}")
}

pub data Upcoming { key id: Text, headline: Text, gathering: Gathering, starts_at: Moment }

spec fn are_rightly_upcoming(db: State, user: User, listed: [Upcoming]) -> Bool {
  every i in 0..listed.size {
    access.may_see(db, user, listed[i].id) and every j in 0..i { listed[i].id != listed[j].id }
  }
}

export query coming_up(user: User, db: State, now: Now) -> List<Upcoming> {
  claim succeeds and are_rightly_upcoming(db, user, result)

  var gatherings = access.post_ids(db, user).filter_map(id => upcoming(db, user, id, now))
  prove are_rightly_upcoming(db, user, gatherings)
  gatherings.sort_by(it => it.starts_at)
  gatherings
}

fn upcoming(db: State, user: User, id: Text, now: Moment) -> Upcoming? {
  claim if result is some(it) { it.id == id }

  words = (try access.find_post(db, user, id)).words
  (gathering, starts_at) = (try words.gathering, try words.gathers_at())
  if starts_at <= now { return none }
  Upcoming { id, headline: words.headline, gathering, starts_at }
}

// `through` is the spokesperson who has yet to tell them, or the one who did. It's none for an
// elder who acknowledged in person.
pub data Elder { addressee: Addressee, hearing: Hearing, through: Addressee? }

fn Elder.new(db: State, kin: Kinship, post: Post, id: PersonId) -> Elder {
  through = if post.awaits(id) { post.spokesperson_of(id) } else { post.heard_through.get(id) }
  Elder {
    addressee: Addressee(db, kin, id),
    hearing: post.hearing(id),
    through: through.map(spokesperson => Addressee(db, kin, spokesperson)),
  }
}

pub data FullStory {
  story: Story,
  reader: Relative,
  my_part: Part,
  audience: List<Text>,
  elders: List<Elder>,
  has_spokespeople: Bool,
  was_released: Bool,
  was_edited: Bool,
}

export query one(user: User, db: State, id: Text) -> FullStory {
  claim succeeds == access.may_see(db, user, id)
  claim if succeeds {
    result.story.id == id and is_rightly_shown(db, user, result.story)
  }

  claim if succeeds and db.posts.row(id) is some(saved) {
    every elder in result.elders { elder.hearing == saved.hearing(elder.addressee.relative.id) }
  }

  // An elder who heard through a spokesperson is never given as having acknowledged in person.
  claim if succeeds and db.posts.row(id) is some(saved) {
    every elder in result.elders {
      elder.hearing is :not_yet
        or elder.through?.relative.id == saved.heard_through.get(elder.addressee.relative.id)
    }
  }

  (open, kin) = (access.post(db, user, id), access.family(db, user))
  post = open.post
  FullStory {
    story: Story(db, kin, open),
    reader: kin.relative(open.reader),
    my_part: open.part(),
    audience: post.groups.map(group => audience.describe(kin.tree, group)),
    elders: open.elders_shown().map(elder => Elder(db, kin, post, elder)),
    has_spokespeople: not post.spokespeople.is_empty() and post.hears_first(open.reader),
    was_released: post.released_at is not none and post.hears_first(open.reader),
    was_edited: post.edited_at is some(at) and at > post.arrival_for(open.reader),
  }
}

// `seen` is what the elder read, so they can't acknowledge an edit unread.
export mutation acknowledge(user: User, edit db: State, edit tx: Tx, id: Text, seen: Seen<Words>) {
  claim notices.mailings() <= 1
  claim if succeeds {
    db.places.row(user.id) is some(me)
      and db.posts.row(id) is some(saved)
      and saved.elders.has(me)
      and saved.acknowledged.has(me)
      and saved.says(seen.value)
  }

  open = access.post_to_acknowledge(db, user, id)
  seen.check_unchanged(open.words)
  check_is_living(db, open.reader)
  if not open.post.awaits(open.reader) { return }
  db.acknowledge_post(id, open.reader, tx.now)
  notices.send_for(db, edit tx, id, open.post)
}

// A spokesperson says that they've told their elder the words in `seen`.
export mutation confirm(
  user: User,
  edit db: State,
  edit tx: Tx,
  id: Text,
  elder: PersonId,
  seen: Seen<Words>,
) {
  claim notices.mailings() <= 1
  claim if succeeds {
    db.places.row(user.id) is some(me)
      and db.posts.row(id) is some(saved)
      and saved.spokespeople.get(elder)?.id == me
      and db.people.row(elder)?.is_late == false
      and not saved.awaits(elder)
      and saved.says(seen.value)
  }

  open = access.post_to_speak_for(db, user, id, elder)
  seen.check_unchanged(open.words)
  check_is_living(db, open.reader)
  check_can_be_told(db, elder)
  if not open.post.awaits(elder) { return }
  db.confirm_post(id, elder, open.reader, tx.now)
  notices.send_for(db, edit tx, id, open.post)
}
