// A post, and whose turn it is to see it.
import server/private_rows { Private }
import ./audience { Group }
import ./gathering { Gathering }
import ./person { PersonId }

pub type Headline = Text
  where not it.is_blank() and it.char_count() <= 120, "Give it a headline of up to 120 characters."

pub type Message = Text
  where not it.is_blank() and it.char_count() <= 5_000, "Write a message of up to 5,000 characters."

pub data Words { headline: Headline, message: Message, gathering: Gathering? = none }

pub fn Words.gathers_at(self) -> Moment? { @gathering?.starts_at() }

// Whether it has a gathering that hasn't begun.
pub fn Words.gathers_after(self, now: Moment) -> Bool {
  @gathers_at() is some(start) and now < start
}

// Someone who carries a post to an elder. `since` is when they last became one of that post's
// spokespeople, which may have been for another elder.
pub data Spokesperson { id: PersonId, since: Moment }

// `readers` is who was in `groups` when the host last chose. `added_at` has those who weren't
// there from the start.
pub data Post {
  host: PersonId,
  words: Private<Words>,
  groups: List<Group>,
  readers: Set<PersonId>,
  elders: Set<PersonId>,
  posted_at: Moment,
  acknowledged: Map<PersonId, Moment> = Map(),
  released_at: Moment? = none,
  edited_at: Moment? = none,
  added_at: Map<PersonId, Moment> = Map(),
  spokespeople: Map<PersonId, Spokesperson> = Map(),  // by elder
  heard_through: Map<PersonId, PersonId> = Map(),     // who confirmed in an elder's place
}

// Whether it has gone out to the wider family. That's worked out each time, and not saved, so no
// change can set it too early.
pub fn Post.is_out(self) -> Bool {
  claim result == not is_held(self)

  @released_at is not none or @elders.all(elder => @acknowledged.has(elder))
}

// Some elder has yet to acknowledge it, and its host hasn't released it.
pub spec fn is_held(post: Post) -> Bool {
  post.released_at is none and any elder in post.elders { not post.acknowledged.has(elder) }
}

pub fn Post.spokesperson_of(self, elder: PersonId) -> PersonId? { @spokespeople.get(elder)?.id }

// This is none for anyone who isn't a spokesperson now.
pub fn Post.spokesperson_since(self, id: PersonId) -> Moment? {
  claim (result is none) == every _, named in @spokespeople { named.id != id }
  claim if result is some(since) {
    (any _, named in @spokespeople { named.id == id and named.since == since })
      and every _, named in @spokespeople { named.id != id or since <= named.since }
  }

  @spokespeople.values().filter(it => it.id == id).map(it => it.since).min()
}

pub fn Post.is_spokesperson(self, id: PersonId) -> Bool {
  @spokespeople.any((_, it) => it.id == id)
}

pub fn Post.hears_first(self, id: PersonId) -> Bool {
  id == @host or @elders.has(id) or @is_spokesperson(id)
}

pub fn Post.has_reached(self, id: PersonId) -> Bool {
  @hears_first(id) or (@readers.has(id) and @is_out())
}

// Someone who has several parts is here once. The host isn't here, even as a spokesperson. A reader
// keeps their place, so that a guest list's order gives no spokesperson away.
pub fn Post.recipients(self) -> List<PersonId> {
  claim every i in 0..result.size {
    every j in 0..i { result[i] != result[j] }
  }

  claim every id: PersonId {
    result.has(id)
      == (@elders.has(id) or @readers.has(id) or (id != @host and @is_spokesperson(id)))
  }

  spokespeople = Set.of(@spokespeople.values().map(it => it.id).filter(id => id != @host))
  @elders.union(@readers).union(spokespeople).keys()
}

pub fn Post.awaits(self, id: PersonId) -> Bool { @elders.has(id) and not @acknowledged.has(id) }

// The elders for whom this person is the spokesperson.
pub fn Post.elders_of(self, id: PersonId) -> List<PersonId> {
  @spokespeople.keys().filter(elder => @spokesperson_of(elder) == id)
}

pub type Hearing = not_yet | before_edit | heard

// State.rules keeps these two times in the order in which things happened.
pub fn Post.hearing(self, elder: PersonId) -> Hearing {
  claim (result is :not_yet) == not @acknowledged.has(elder)

  heard_at = @acknowledged.get(elder) else return :not_yet
  if @edited_at is some(at) and heard_at < at { :before_edit } else { :heard }
}

// The clock can be set back, and a reply mustn't seem older than a naming that it followed.
pub fn Post.date_for_reply(self, now: Moment) -> Moment {
  max(now, @spokespeople.values().map(it => it.since).max() else now)
}

// Whether these are its words. Only a claim can ask, since the answer would give them away.
pub spec fn Post.says(self, words: Words) -> Bool { @words == Private(@words.owner, words) }

// When their turn came, for someone whom it has reached.
pub fn Post.arrival_for(self, id: PersonId) -> Moment {
  if id == @host or @elders.has(id) { return @posted_at }
  if @spokesperson_since(id) is some(since) { return since }
  went_out_at = @released_at else @acknowledged.values().max() else @posted_at
  max(went_out_at, @added_at.get(id) else went_out_at)
}

// One that `is_among_elders` is only for the post's host, its elders and their spokespeople.
pub data Reply { writer: PersonId, text: Private<Message>, at: Moment, is_among_elders: Bool }

// A reply's place among its post's, which still means the same once it has been removed.
pub data Bookmark { at: Moment, id: Text }
