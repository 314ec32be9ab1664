// Who may see and do what. Queries and mutations get their rows from these functions, and don't
// test the user themselves. Those that are only for organizers take `Staff`.
import calls
import server/backend { User }
import server/private_rows
import server/store
import ./kinship { Kinship }
import ./person { PersonId }
import ./post { Bookmark, Post, Reply, Words }
import ./state { ReplyOrder, State }

// Everyone who is signed in may see the whole tree.
pub fn family(db: State, user: User) -> Kinship {
  claim identical(result.tree, db.family_tree()) and result.reader == db.places.row(user.id)

  Kinship(db.family_tree(), db.places.get(user.id))
}

pub fn place(db: State, user: User) -> PersonId {
  db.places.get(user.id)
    else fail calls.forbidden("First find yourself in the family tree, and choose “This is me”.")
}

// A post that `reader` may see, with its words unwrapped.
pub data OpenPost { id: Text, reader: PersonId, post: Post, words: Words }

// This is the only way to a post's words, as main.stet claims.
pub fn find_post(db: State, user: User, id: Str) -> OpenPost? {
  claim (result is not none) == may_see(db, user, id)
  claim if result is some(open) {
    open.id == id and open.reader == db.places.row(user.id) and open.post == db.posts.row(id)
  }

  claim if result is some(open) { open.post.says(open.words) }

  // The harm to rule out is that an elder hears the news secondhand, without the host choosing so.
  claim if result is some(open)
      and open.post.released_at is none
      and any elder in open.post.elders { not open.post.acknowledged.has(elder) } {
    open.reader == open.post.host
      or open.post.elders.has(open.reader)
      or any _, spokesperson in open.post.spokespeople { spokesperson.id == open.reader }
  }

  (reader, post) = (try db.places.get(user.id), try db.posts.get(id))
  if not post.has_reached(reader) { return none }
  words = try post.words.read(private_rows.read_as(post.words.owner))
  OpenPost { id, reader, post, words }
}

// The brief's rule, kept apart from the code that it checks.
pub spec fn is_their_turn(post: Post, id: PersonId) -> Bool {
  have_all_heard = every elder in post.elders { post.acknowledged.has(elder) }
  id == post.host
    or post.elders.has(id)
    or (any _, spokesperson in post.spokespeople { spokesperson.id == id })
    or (post.readers.has(id) and (have_all_heard or post.released_at is not none))
}

pub spec fn may_see(db: State, user: User, id: Str) -> Bool {
  db.places.row(user.id) is some(me)
    and db.posts.row(id) is some(saved)
    and is_their_turn(saved, me)
}

// The user may see each of these posts, and none is here twice.
pub spec fn are_for(db: State, user: User, ids: [Text]) -> Bool {
  every i in 0..ids.size {
    may_see(db, user, ids[i]) and every j in 0..i { ids[i] != ids[j] }
  }
}

// All of a reader's posts may not fit in memory at once, so this gives just their ids.
pub fn post_ids(db: State, user: User) -> List<Text> {
  claim are_for(db, user, result)
  claim every id: Text {
    if may_see(db, user, id) { result.has(id) }
  }

  reader = db.places.get(user.id) else return []
  db.posts.all().keys().filter(id => db.posts.read(id, post => post.has_reached(reader)) == true)
}

// A post that's held gets the same answer as one that doesn't exist.
pub fn post(db: State, user: User, id: Str) -> OpenPost {
  find_post(db, user, id)
    else fail calls.not_found("There's no news for you here. It may have been taken down.")
}

// Someone who has several parts is given the first of them.
pub type Part = host | elder | spokesperson | reader

pub fn OpenPost.part(self) -> Part {
  if @reader == @post.host { return :host }
  if @post.elders.has(@reader) { return :elder }
  if @post.is_spokesperson(@reader) { :spokesperson } else { :reader }
}

pub fn post_to_host(db: State, user: User, id: Str) -> OpenPost {
  open = post(db, user, id)
  if open.part() != :host {
    fail calls.forbidden("Only the host of this news can do that.")
  }

  open
}

pub fn post_to_acknowledge(db: State, user: User, id: Str) -> OpenPost {
  open = post(db, user, id)
  if open.part() != :elder {
    fail calls.forbidden("Only the elders who were named can do that.")
  }

  open
}

pub fn post_to_speak_for(db: State, user: User, id: Str, elder: PersonId) -> OpenPost {
  open = post(db, user, id)
  if open.post.spokesperson_of(elder) != open.reader {
    fail calls.forbidden("Only that elder's spokesperson can do that.")
  }

  open
}

// The wider family isn't told of an elder whom the host didn't wait for.
pub fn OpenPost.shows_elder(self, elder: PersonId) -> Bool {
  @part() != :reader or not @post.awaits(elder)
}

pub fn OpenPost.elders_shown(self) -> List<PersonId> {
  @post.elders.keys().filter(elder => @shows_elder(elder))
}

// Which of a post's replies someone reads. A spokesperson was named while the post was held, so all
// that came before that is private.
type Scope = all | for_family | since(Moment)

fn OpenPost.scope(self) -> Scope {
  claim every said: Reply {
    if is_their_turn(@post, @reader) { result.has(said) == is_for_them(@post, said, @reader) }
  }

  if @part() is :host | :elder { return :all }
  if @post.spokesperson_since(@reader) is some(named_at) { :since(named_at) } else { :for_family }
}

fn Scope.has(self, reply: Reply) -> Bool {
  match self {
    :all => true
    :for_family => not reply.is_among_elders
    :since(named_at) => named_at <= reply.at
  }
}

// This is the only way to a reply's text, as main.stet claims.
pub fn reply_text(db: State, user: User, post_id: Str, id: Str) -> Text? {
  claim (result is not none) == may_see_reply(db, user, post_id, id)

  (open, reply) = (try find_post(db, user, post_id), try db.replies.get((post_id, id)))
  if not open.scope().has(reply) { return none }
  some(try reply.text.read(private_rows.read_as(reply.text.owner)))
}

pub spec fn may_see_reply(db: State, user: User, post_id: Str, id: Str) -> Bool {
  db.places.row(user.id) is some(me)
    and db.posts.row(post_id) is some(saved)
    and db.replies.row((post_id, id)) is some(said)
    and is_for_them(saved, said, me)
}

pub spec fn is_for_them(post: Post, said: Reply, id: PersonId) -> Bool {
  if id == post.host or post.elders.has(id) {
    true
  } else if any _, named in post.spokespeople { named.id == id } {
    any _, named in post.spokespeople { named.id == id and named.since <= said.at }
  } else {
    is_their_turn(post, id) and not said.is_among_elders
  }
}

// The newest `count` replies that the user may see, newest first. A reader's come from an index
// that has no private ones, and those that a spokesperson may not see are the oldest, so neither
// can shorten a page.
pub fn newest_replies(db: State, user: User, post_id: Str, count: Size) -> List<Text> {
  claim if succeeds { result.size <= count }
  claim if succeeds {
    every id in result { may_see_reply(db, user, post_id, id) }
  }

  claim if succeeds {
    every i in 0..result.size {
      every j in 0..i { is_no_later(db, post_id, result[i], result[j]) }
    }
  }

  // One is left out only if the list is full of later ones.
  claim if succeeds {
    every id: Text {
      if may_see_reply(db, user, post_id, id) and not result.has(id) {
        result.size == count and every other in result { is_no_later(db, post_id, id, other) }
      }
    }
  }

  scope = post(db, user, post_id).scope()
  ids = newest_in(db, post_id, scope is :for_family, count)
  :since(named_at) = scope else return ids
  ids.filter(id => db.replies.read((post_id, id), reply => named_at <= reply.at) == true)
}

fn newest_in(db: State, post_id: Str, is_for_family: Bool, count: Size) -> List<Text> {
  claim result.size <= count
  claim every id in result { is_indexed(db, post_id, is_for_family, id) }
  claim every i in 0..result.size {
    every j in 0..i { is_no_later(db, post_id, result[i], result[j]) }
  }

  claim every id: Text {
    if is_indexed(db, post_id, is_for_family, id) and not result.has(id) {
      result.size == count and every other in result { is_no_later(db, post_id, id, other) }
    }
  }

  keys = replies_in(db, post_id, is_for_family).reversed().limit(count).keys()
  prove every key in keys { key.0 == post_id }
  keys.map(key => key.1)
}

spec fn is_indexed(db: State, post_id: Str, is_for_family: Bool, id: Str) -> Bool {
  db.replies.row((post_id, id)) is some(said) and not (is_for_family and said.is_among_elders)
}

spec fn is_no_later(db: State, post_id: Str, id: Str, other: Str) -> Bool {
  db.replies.row((post_id, id)) is some(one)
    and db.replies.row((post_id, other)) is some(another)
    and one.at <= another.at
}

// How many replies the user may see, from `start` on. It needn't be a reply that's still there.
pub fn count_replies_from(db: State, user: User, post_id: Str, start: Bookmark) -> Size {
  scope = post(db, user, post_id).scope()
  later = replies_in(db, post_id, scope is :for_family).from((post_id, start.at, start.id))
  if scope is :since(named_at) { later.from((post_id, named_at)).count() } else { later.count() }
}

fn replies_in(
  db: State,
  post_id: Str,
  is_for_family: Bool,
) -> store.Iter<(Text, Text), Reply, store.InMemory, store.ByIndex<ReplyOrder>> {
  from db

  if is_for_family {
    db.replies.all_by(it => it.for_family).under(post_id)
  } else {
    db.replies.all_by(it => it.all).under(post_id)
  }
}

pub fn OpenPost.may_remove(self, reply: Reply) -> Bool {
  reply.writer == @reader or @part() is :host
}

pub fn check_may_remove_reply(db: State, user: User, post_id: Str, id: Str) {
  open = post(db, user, post_id)
  (some(_), some(reply)) = (reply_text(db, user, post_id, id), db.replies.get((post_id, id)))
    else fail calls.not_found("That reply has been removed.")
  if not open.may_remove(reply) {
    fail calls.forbidden("Only its writer or the host can remove a reply.")
  }
}
