// What the server saves, and the rules that it follows. Rows are held in memory, and each change is
// synced to a log on disk before the reply is sent.
import server/members
import server/private_rows { Private }
import server/saved_state
import server/store
import ./audience { Group }
import ./audience_rules { is_addressed }
import ./gathering { Answer }
import ./lineage
import ./paths { Link }
import ./person { Life, Person, PersonId }
import ./post { Post, Reply, Spokesperson, Words }
import ./post_rules
import ./roles { Role }
import ./tree { Tree }

// A tie's key says all that there is to say about it.
pub data Tie {}

// Someone has one for each post that they've opened.
pub data Receipt { answer: Answer? = none }

// What a spokesperson answered for their elder. It's no Receipt, since the elder has opened
// nothing.
pub data RelayedAnswer { answer: Answer, through: PersonId }

pub data PlaceIndexes { person: store.Index<PersonId> }

pub PlaceIndexes is store.Indexes<Text, PersonId> {
  fn add_keys(edit self, _account_id: Text, id: PersonId) { @person.add_unique(id) }
}

// A reply's post, time and id, so that a post's replies are in the order they were written.
pub type ReplyOrder = (Text, Moment, Text)

pub data ReplyIndexes { all: store.Index<ReplyOrder>, for_family: store.Index<ReplyOrder> }

pub ReplyIndexes is store.Indexes<(Text, Text), Reply> {
  fn add_keys(edit self, key: (Text, Text), reply: Reply) {
    @all.add((key.0, reply.at, key.1))
    if not reply.is_among_elders { @for_family.add((key.0, reply.at, key.1)) }
  }
}

pub type State {
  // Whom each account belongs to, by the account's id.
  pub places: store.Table<Text, PersonId, store.InMemory, PlaceIndexes> = store.Table(),
  pub people: store.Table<PersonId, Person> = store.Table(),
  last_person_id: PersonId = 0,
  pub parentage: store.Table<(PersonId, PersonId), Tie> = store.Table(),  // by parent and child
  pub marriages: store.Table<(PersonId, PersonId), Tie> = store.Table(),  // the lower id first
  pub readonly posts: store.Table<Text, Post> = store.Table(),
  pub receipts: store.Table<(Text, PersonId), Receipt> = store.Table(),       // by post and reader
  pub relayed: store.Table<(Text, PersonId), RelayedAnswer> = store.Table(),  // by post and elder

  // By post and id.
  pub replies: store.Table<(Text, Text), Reply, store.InMemory, ReplyIndexes> = store.Table(),
}

pub State is store.Tables

pub fn State.add_person(edit self, take person: Person) -> PersonId {
  @last_person_id += 1
  @people.insert(@last_person_id, person)
  @last_person_id
}

pub fn State.account_of(self, id: PersonId) -> Text? {
  @places.find(it => it.person, id).map(((account_id, _)) => account_id)
}

pub fn State.life_of(self, id: PersonId) -> Life { @people.get(id)?.life() else :removed }

// Those to whom this person can still carry a post.
pub fn State.elders_to_tell(self, post: Post, id: PersonId) -> List<PersonId> {
  if @life_of(id) != :living { return [] }
  post.elders_of(id).filter(elder => post.awaits(elder) and @life_of(elder) is :living)
}

// Whether a saved tie says just what this link does.
pub spec fn State.has_tie(self, link: Link) -> Bool {
  (forward, backward) = ((link.from, link.to), (link.to, link.from))
  match link.step {
    :child => @parentage.row(forward) is not none
    :parent => @parentage.row(backward) is not none
    :spouse => @marriages.row(forward) is not none or @marriages.row(backward) is not none
  }
}

pub fn State.family_tree(self) -> Tree {
  claim every id: PersonId { result.people.get(id) == @people.row(id) }
  claim every link: Link { result.links.has(link) == @has_tie(link) }

  Tree(@people.all().to_map(), @parentage.all().keys(), @marriages.all().keys())
}

pub spec fn State.lines_of_descent(self) -> [Link] {
  claim every link: Link { result.has(link) == (link.step is :child and @has_tie(link)) }

  @parentage.entries().map(((pair, _)) => Link { from: pair.0, step: :child, to: pair.1 })
}

spec fn State.nobody_is_their_own_ancestor(self) -> Bool {
  lineage.has_no_loop(@lines_of_descent())
}

pub proof fn a_new_tree_has_no_loop() { claim State {}.nobody_is_their_own_ancestor() }

pub fn State.links_to_children(self) -> List<Link> {
  claim result == @lines_of_descent()

  @parentage.all().keys().map(((parent, child)) => lineage.link_to_child(parent, child))
}

pub fn State.closes_a_loop(self, parent: PersonId, child: PersonId) -> Bool {
  claim result == paths.leads_to(@lines_of_descent(), child, parent)

  lineage.closes_a_loop(@links_to_children(), lineage.link_to_child(parent, child))
}

fn State.no_tie_closes_a_loop(self) -> Bool {
  claim if result { @nobody_is_their_own_ancestor() }

  links = @links_to_children()

  // Every tie counts as new to a tree that had none.
  proof lineage.stays_without_loops([], links)
  links.all(link => not lineage.closes_a_loop(links, link))
}

// Whether these are just the living people who are in its groups today, apart from its host.
spec fn State.are_readers_for(self, post: Post, readers: Set<PersonId>) -> Bool {
  every id: PersonId {
    readers.has(id) == (id != post.host and is_addressed(@family_tree(), post.groups, id))
  }
}

// A group that's built on someone who has been removed has lost everyone who was in it through
// them.
spec fn State.can_look_up(self, groups: [Group]) -> Bool {
  every group in groups {
    if group is :around(circle, id) { circle is :alone or @people.row(id) is not none }
  }
}

// Other modules can change a post only by the methods below, and main.stet claims that each is used
// by just one mutation. So a post can't be released, say, as a side effect of something else.
pub fn State.add_post(edit self, id: Str, take post: Post) {
  proved require @are_readers_for(post, post.readers)

  @posts.insert(id, post)
}

pub fn State.release_post(edit self, id: Str, now: Moment) {
  _ = @posts.update(id, post => { post.released_at = now })
}

// The clock can be set back, so these two date themselves after an edit, and an edit after them.
pub fn State.acknowledge_post(edit self, id: Str, elder: PersonId, now: Moment) {
  _ = @posts.update(id, post => {
    post.acknowledged[elder] = max(now, post.edited_at else now)
    _ = post.heard_through.swap_remove(elder)
  })
}

pub fn State.confirm_post(
  edit self,
  id: Str,
  elder: PersonId,
  spokesperson: PersonId,
  now: Moment,
) {
  _ = @posts.update(id, post => {
    post.acknowledged[elder] = max(now, post.edited_at else now)
    post.heard_through[elder] = spokesperson
  })
}

pub fn State.reword_post(edit self, id: Str, words: Words, now: Moment) {
  _ = @posts.update(id, post => {
    if not post.is_out() {
      post.acknowledged = Map()
      post.heard_through = Map()
    }

    post.words = Private(id, words)
    post.edited_at = max(now, post.acknowledged.values().max().map(just_after) else now)
  })
}

fn just_after(at: Moment) -> Moment {
  Moment.checked_from_micros(at.micros() + 1) else panic("no clock is 18,000 years fast")
}

pub fn State.readdress_post(edit self, id: Str, readers: Set<PersonId>, now: Moment) {
  proved require @posts.row(id) is some(saved) and @are_readers_for(saved, readers)
  proved require @posts.row(id) is some(saved) and @can_look_up(saved.groups)

  _ = @posts.update(id, post => {
    for reader in readers {
      if not post.readers.has(reader) { post.added_at[reader] = now }
    }

    post.readers = readers
  })
}

// A newcomer is dated after every reply, whatever the clock says, so that none is opened to them.
pub fn State.set_spokesperson(edit self, id: Str, elder: PersonId, named: PersonId?, now: Moment) {
  after_replies = max(now, @last_reply_at(id).map(just_after) else now)
  _ = @posts.update(id, post => {
    if named is some(person) {
      since = post.spokesperson_since(person) else after_replies
      post.spokespeople[elder] = Spokesperson { id: person, since }
    } else {
      _ = post.spokespeople.swap_remove(elder)
    }
  })
}

fn State.last_reply_at(self, post_id: Str) -> Moment? {
  claim every id: Text {
    if @replies.row((post_id, id)) is some(reply) { result is some(at) and reply.at <= at }
  }

  newest = @replies.all_by(it => it.all).under(post_id).reversed().limit(1).keys()
  @replies.get(try newest.first())?.at
}

pub fn State.remove_post(edit self, id: Str) {
  @forget_receipts(id)
  for key in @replies.all().under(id).keys() { @replies.remove(key) }
  @posts.remove(id)
}

pub fn State.forget_receipts(edit self, post_id: Str) {
  for key in @receipts.all().under(post_id).keys() { @receipts.remove(key) }
  for key in @relayed.all().under(post_id).keys() { @relayed.remove(key) }
}

pub fn State.own_answer(self, post_id: Str, id: PersonId) -> Answer? {
  @receipts.get((post_id, id))?.answer
}

fn State.is_host(self, post_id: Str, someone: PersonId?) -> Bool {
  @posts.get(post_id) is some(post) and post.host == someone
}

pub const database = saved_state.Database<State>.new()

// Users sign in with an email address that they've shown is theirs. Their session is in a cookie.
pub const store_options: saved_state.Options = saved_state.Options {
  members: members.Options {
    token_transport: :cookie,
    names: :confirmed_emails,
    // So that an organizer who leaves can be removed by another.
    top_role: Role.organizer.rank(),
  },
}

pub State is saved_state.Stored {
  keeps_members = true
  keeps_jobs = true
  staff_role = Role.organizer.rank()  // The lowest rank for an export that takes `Staff`.

  // This runs after every change, and nothing is saved if a rule is broken. Each `proved require`
  // has the prover show that no mutation could break that rule.
  fn rules(before: State, after: State, edit tx: saved_state.Tx) {
    State {
      places,
      people,
      last_person_id,
      parentage,
      marriages,
      posts,
      receipts,
      relayed,
      replies,
    } = after

    is_organizer = tx.role >= Role.organizer.rank()

    places_stay = places.all_changes(before.places, (_, old_place, new_place) => {
      is_organizer and (old_place is none or new_place is none)
    })

    kept_places =
      tx.keeps_rule("an organizer gives an account its place, which never changes", places_stay)
    proved require kept_places

    places_are_people = places.all_new_values(
      before.places,
      id => id,
      id => people.has(id) and places.count_by(it => it.person, id) == 1,
    )
      and people.all_changes(
        before.people,
        (id, _, now) => now is not none or places.count_by(it => it.person, id) == 0,
      )
    kept_accounts = tx.keeps_rule(
      "an account belongs to someone in the tree, who has no other",
      places_are_people,
    )
    proved require kept_accounts

    // Posts name people by id, so a newcomer with a used one would take over someone else's news.
    ids_are_fresh = last_person_id >= before.last_person_id
      and people.all_changes(before.people, (id, was, _) => {
        was is not none or before.last_person_id < id <= last_person_id
      })

    kept_ids = tx.keeps_rule("a person's id is never used again", ids_are_fresh)
    proved require kept_ids

    is_tree_unchanged = people.all_changes(before.people, (_, _, _) => false)
      and parentage.all_changes(before.parentage, (_, _, _) => false)
      and marriages.all_changes(before.marriages, (_, _, _) => false)
    kept_tree =
      tx.keeps_rule("only an organizer changes the family tree", is_tree_unchanged or is_organizer)
    proved require kept_tree

    has_no_new_loop = parentage.all_changes(before.parentage, (pair, _, tie) => {
      tie is none or not after.closes_a_loop(pair.0, pair.1)
    })

    kept_ancestry = tx.keeps_rule("no new tie makes someone their own ancestor", has_no_new_loop)
    proved require kept_ancestry

    actor = before.places.get(tx.user_id)
    kept_hosts = tx.keeps_rule(
      "only its host writes, edits, releases, readdresses or takes down a post",
      posts.all_changes(before.posts, (_, was, now) => post_rules.is_left_to_host(was, now, actor)),
    )
    proved require kept_hosts

    kept_apart = tx.keeps_rule(
      "a release, an acknowledgment, or a change of readers or spokespeople, comes with no other",
      posts.all_changes(before.posts, (_, was, now) => post_rules.decisions_come_alone(was, now)),
    )
    proved require kept_apart

    kept_readers = tx.keeps_rule(
      "no change leaves a post without readers",
      posts.all_changes(before.posts, (_, was, now) => post_rules.keeps_some_readers(was, now)),
    )
    proved require kept_readers

    kept_elders = tx.keeps_rule(
      "only an elder or their spokesperson acknowledges, and nobody changes which elders were named",
      posts.all_changes(
        before.posts,
        (_, was, now) => post_rules.elders_speak_or_are_spoken_for(was, now, actor),
      ),
    )
    proved require kept_elders

    kept_living = tx.keeps_rule(
      "only a living elder hears or is given a spokesperson, and only the living say who has heard",
      posts.all_changes(
        before.posts,
        (_, was, now) => post_rules.only_the_living_hear(was, now, actor, before.people),
      ),
    )
    proved require kept_living

    kept_spokespeople = tx.keeps_rule(
      "a spokesperson changes only while the post is held for their elder, and isn't that elder",
      posts.all_changes(
        before.posts,
        (_, was, now) => post_rules.spokespeople_are_for_awaited_elders(was, now),
      ),
    )
    proved require kept_spokespeople

    kept_namings = tx.keeps_rule(
      "a spokesperson's naming is dated after every earlier reply",
      posts.all_changes(
        before.posts,
        (id, was, now) => post_rules.namings_follow_replies(was, now, before.last_reply_at(id)),
      ),
    )
    proved require kept_namings

    kept_words = tx.keeps_rule(
      "the elders are asked again if a held post is edited",
      posts.all_changes(before.posts, (_, was, now) => post_rules.edits_are_heard_again(was, now)),
    )
    proved require kept_words

    kept_hearing = tx.keeps_rule(
      "an elder has heard only the words that they acknowledged",
      posts.all_changes(
        before.posts,
        (_, was, now) => post_rules.hearing_follows_the_words(was, now),
      ),
    )
    proved require kept_hearing

    kept_out = tx.keeps_rule(
      "news that has gone out is never held again",
      posts.all_changes(before.posts, (_, was, now) => post_rules.stays_out(was, now)),
    )
    proved require kept_out

    only_own_receipts = receipts.all_changes(before.receipts, (key, _, now) => {
      key.1 == actor or (now is none and before.is_host(key.0, actor))
    })

    kept_receipts = tx.keeps_rule("nobody answers in someone else's name", only_own_receipts)
    proved require kept_receipts

    only_spokespeople_relay = relayed.all_changes(before.relayed, (key, _, now) => match now {
      some(given) => given.through == actor
        and before.posts.get(key.0) is some(post)
        and post.spokesperson_of(key.1) == actor
        and not post.awaits(key.1)
        and before.people.get(key.1)?.is_late != true
        and before.own_answer(key.0, key.1) is none
      none => before.is_host(key.0, actor)
    })

    kept_relayed = tx.keeps_rule(
      "only their spokesperson answers for an elder, who has heard, and hasn't answered or passed on",
      only_spokespeople_relay,
    )
    proved require kept_relayed

    only_own_replies = replies.all_changes(before.replies, (key, was, now) => match now {
      some(reply) => was is none and reply.writer == actor
      none => was?.writer == actor or before.is_host(key.0, actor)
    })

    kept_replies = tx.keeps_rule(
      "a reply is its writer's, and only they or the host can remove it",
      only_own_replies,
    )
    proved require kept_replies

    held_replies_are_marked = replies.all_changes(before.replies, (key, _, now) => {
      now?.is_among_elders != false or before.posts.get(key.0)?.is_out() == true
    })

    kept_marks =
      tx.keeps_rule("a reply to a held post is marked as among the elders", held_replies_are_marked)
    proved require kept_marks

    replies_follow_namings = replies.all_changes(before.replies, (key, _, now) => {
      (some(reply), some(post)) = (now, posts.get(key.0)) else return true
      post.spokespeople.all((_, named) => named.since <= reply.at)
    })

    kept_dates =
      tx.keeps_rule("a reply is dated no earlier than its post's namings", replies_follow_namings)
    proved require kept_dates
  }

  // A new release also tests these on all the rows that it starts with.
  fn invariants(before: State, after: State, edit checks: saved_state.Checks) {
    // `rules` tests each new tie, so this is for the ties that a release starts with.
    starts_with_no_loop = before.parentage.size() > 0 or after.no_tie_closes_a_loop()
    checks.guard_rule("nobody is their own ancestor", starts_with_no_loop)

    // Every change leaves a tree with no loop at all, whether of old ties or of new ones.
    proof lineage.stays_without_loops(before.lines_of_descent(), after.lines_of_descent())
    proved require if before.nobody_is_their_own_ancestor()
        and checks.have_passed()
        and starts_with_no_loop {
      after.nobody_is_their_own_ancestor()
    }
  }
}
