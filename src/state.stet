// What the server saves, and the rules that it follows. Rows are held in memory, and each change is
// synced to a log on disk before the reply is sent.
import server/members
import server/private_rows { Private }
import server/saved_state
import server/store
import ./answer_rules
import ./audience { Group }
import ./audience_rules { is_addressed }
import ./gathering { Answer }
import ./lineage
import ./paths { Link }
import ./person { Life, Person, PersonId }
import ./post { Post, Reply, Spokesperson, Words }
import ./post_rules
import ./reply_rules
import ./roles { Role }
import ./tree { Tree }
import ./tree_rules

// A tie's key says all that there is to say about it.
pub data Tie {}

// Someone has one for each post that they've opened.
pub data Receipt { answer: Answer? = none }

// What a spokesperson answered for their elder. It's no Receipt, since the elder has opened
// nothing.
pub data RelayedAnswer { answer: Answer, through: PersonId }

pub data PlaceIndexes { person: store.Index<PersonId> }

pub PlaceIndexes is store.Indexes<Text, PersonId> {
  fn add_keys(edit self, _account_id: Text, id: PersonId) { @person.add_unique(id) }
}

// A reply's post, time and id, so that a post's replies are in the order they were written.
pub type ReplyOrder = (Text, Moment, Text)

pub data ReplyIndexes { all: store.Index<ReplyOrder>, for_family: store.Index<ReplyOrder> }

pub ReplyIndexes is store.Indexes<(Text, Text), Reply> {
  fn add_keys(edit self, key: (Text, Text), reply: Reply) {
    @all.add((key.0, reply.at, key.1))
    if not reply.is_among_elders { @for_family.add((key.0, reply.at, key.1)) }
  }
}

pub type State {
  // Whom each account belongs to, by the account's id.
  pub places: store.Table<Text, PersonId, store.InMemory, PlaceIndexes> = store.Table(),
  pub people: store.Table<PersonId, Person> = store.Table(),
  pub readonly last_person_id: PersonId = 0,
  pub parentage: store.Table<(PersonId, PersonId), Tie> = store.Table(),  // by parent and child
  pub marriages: store.Table<(PersonId, PersonId), Tie> = store.Table(),  // the lower id first
  pub readonly posts: store.Table<Text, Post> = store.Table(),
  pub receipts: store.Table<(Text, PersonId), Receipt> = store.Table(),       // by post and reader
  pub relayed: store.Table<(Text, PersonId), RelayedAnswer> = store.Table(),  // by post and elder

  // By post and id.
  pub replies: store.Table<(Text, Text), Reply, store.InMemory, ReplyIndexes> = store.Table(),
}

pub State is store.Tables

pub fn State.add_person(edit self, take person: Person) -> PersonId {
  @last_person_id += 1
  @people.insert(@last_person_id, person)
  @last_person_id
}

pub fn State.account_of(self, id: PersonId) -> Text? {
  @places.find(it => it.person, id).map(((account_id, _)) => account_id)
}

pub fn State.life_of(self, id: PersonId) -> Life { @people.get(id)?.life() else :removed }

// Those to whom this person can still carry a post.
pub fn State.elders_to_tell(self, post: Post, id: PersonId) -> List<PersonId> {
  if @life_of(id) != :living { return [] }
  post.elders_of(id).filter(elder => post.awaits(elder) and @life_of(elder) is :living)
}

// Whether a saved tie says just what this link does.
pub spec fn State.has_tie(self, link: Link) -> Bool {
  (forward, backward) = ((link.from, link.to), (link.to, link.from))
  match link.step {
    :child => @parentage.row(forward) is not none
    :parent => @parentage.row(backward) is not none
    :spouse => @marriages.row(forward) is not none or @marriages.row(backward) is not none
  }
}

pub fn State.family_tree(self) -> Tree {
  claim every id: PersonId { result.people.get(id) == @people.row(id) }
  claim every link: Link { result.links.has(link) == @has_tie(link) }

  Tree(@people.all().to_map(), @parentage.all().keys(), @marriages.all().keys())
}

pub spec fn State.lines_of_descent(self) -> [Link] {
  claim every link: Link { result.has(link) == (link.step is :child and @has_tie(link)) }

  @parentage.entries().map(((pair, _)) => Link { from: pair.0, step: :child, to: pair.1 })
}

spec fn State.nobody_is_their_own_ancestor(self) -> Bool {
  lineage.has_no_loop(@lines_of_descent())
}

pub proof fn a_new_tree_has_no_loop() { claim State {}.nobody_is_their_own_ancestor() }

pub fn State.links_to_children(self) -> List<Link> {
  claim result == @lines_of_descent()

  @parentage.all().keys().map(((parent, child)) => lineage.link_to_child(parent, child))
}

pub fn State.closes_a_loop(self, parent: PersonId, child: PersonId) -> Bool {
  claim result == paths.leads_to(@lines_of_descent(), child, parent)

  lineage.closes_a_loop(@links_to_children(), lineage.link_to_child(parent, child))
}

fn State.no_tie_closes_a_loop(self) -> Bool {
  claim if result { @nobody_is_their_own_ancestor() }

  links = @links_to_children()

  // Every tie counts as new to a tree that had none.
  proof lineage.stays_without_loops([], links)
  links.all(link => not lineage.closes_a_loop(links, link))
}

// Whether these are just the living people who are in its groups today, apart from its host.
spec fn State.are_readers_for(self, post: Post, readers: Set<PersonId>) -> Bool {
  every id: PersonId {
    readers.has(id) == (id != post.host and is_addressed(@family_tree(), post.groups, id))
  }
}

// A group that's built on someone who has been removed has lost everyone who was in it through
// them.
spec fn State.can_look_up(self, groups: [Group]) -> Bool {
  every group in groups {
    if group is :around(circle, id) { circle is :alone or @people.row(id) is not none }
  }
}

// Other modules can change a post only by the methods below, and main.stet claims that each is used
// by just one mutation. So a post can't be released, say, as a side effect of something else.
pub fn State.add_post(edit self, id: Str, take post: Post) {
  proved require @are_readers_for(post, post.readers)

  @posts.insert(id, post)
}

pub fn State.release_post(edit self, id: Str, now: Moment) {
  _ = @posts.update(id, post => { post.released_at = now })
}

// The clock can be set back, so these two date themselves after an edit, and an edit after them.
pub fn State.acknowledge_post(edit self, id: Str, elder: PersonId, now: Moment) {
  _ = @posts.update(id, post => {
    post.acknowledged[elder] = max(now, post.edited_at else now)
    _ = post.heard_through.swap_remove(elder)
  })
}

pub fn State.confirm_post(
  edit self,
  id: Str,
  elder: PersonId,
  spokesperson: PersonId,
  now: Moment,
) {
  _ = @posts.update(id, post => {
    post.acknowledged[elder] = max(now, post.edited_at else now)
    post.heard_through[elder] = spokesperson
  })
}

pub fn State.reword_post(edit self, id: Str, words: Words, now: Moment) {
  _ = @posts.update(id, post => {
    if not post.is_out() {
      post.acknowledged = Map()
      post.heard_through = Map()
    }

    post.words = Private(id, words)
    post.edited_at = max(now, post.acknowledged.values().max().map(just_after) else now)
  })
}

fn just_after(at: Moment) -> Moment {
  Moment.checked_from_micros(at.micros() + 1) else panic("no clock is 18,000 years fast")
}

pub fn State.readdress_post(edit self, id: Str, readers: Set<PersonId>, now: Moment) {
  proved require @posts.row(id) is some(saved) and @are_readers_for(saved, readers)
  proved require @posts.row(id) is some(saved) and @can_look_up(saved.groups)

  _ = @posts.update(id, post => {
    for reader in readers {
      if not post.readers.has(reader) { post.added_at[reader] = now }
    }

    post.readers = readers
  })
}

// A newcomer is dated after every reply, whatever the clock says, so that none is opened to them.
pub fn State.set_spokesperson(edit self, id: Str, elder: PersonId, named: PersonId?, now: Moment) {
  after_replies = max(now, @last_reply_at(id).map(just_after) else now)
  _ = @posts.update(id, post => {
    if named is some(person) {
      since = post.spokesperson_since(person) else after_replies
      post.spokespeople[elder] = Spokesperson { id: person, since }
    } else {
      _ = post.spokespeople.swap_remove(elder)
    }
  })
}

pub fn State.last_reply_at(self, post_id: Str) -> Moment? {
  claim every id: Text {
    if @replies.row((post_id, id)) is some(reply) { result is some(at) and reply.at <= at }
  }

  newest = @replies.all_by(it => it.all).under(post_id).reversed().limit(1).keys()
  @replies.get(try newest.first())?.at
}

pub fn State.remove_post(edit self, id: Str) {
  @forget_receipts(id)
  for key in @replies.all().under(id).keys() { @replies.remove(key) }
  @posts.remove(id)
}

pub fn State.forget_receipts(edit self, post_id: Str) {
  for key in @receipts.all().under(post_id).keys() { @receipts.remove(key) }
  for key in @relayed.all().under(post_id).keys() { @relayed.remove(key) }
}

pub fn State.own_answer(self, post_id: Str, id: PersonId) -> Answer? {
  @receipts.get((post_id, id))?.answer
}

pub fn State.is_host(self, post_id: Str, someone: PersonId?) -> Bool {
  @posts.get(post_id) is some(post) and post.host == someone
}

pub const database = saved_state.Database<State>.new()

// Users sign in with an email address that they've shown is theirs. Their session is in a cookie.
pub const store_options: saved_state.Options = saved_state.Options {
  members: members.Options {
    token_transport: :cookie,
    names: :confirmed_emails,
    // So that an organizer who leaves can be removed by another.
    top_role: Role.organizer.rank(),
  },
}

pub State is saved_state.Stored {
  keeps_members = true
  keeps_jobs = true
  staff_role = Role.organizer.rank()  // The lowest rank for an export that takes `Staff`.

  // This runs after every change, and nothing is saved if a rule is broken. Each `proved require`
  // in these groups has the prover show that no mutation could break that rule.
  fn rules(before: State, after: State, edit tx: saved_state.Tx) {
    // A new table won't compile until it's listed here, so that its rules aren't forgotten.
    State {
      places: _,
      people: _,
      last_person_id: _,
      parentage: _,
      marriages: _,
      posts: _,
      receipts: _,
      relayed: _,
      replies: _,
    } = after

    actor = before.places.get(tx.user_id)
    tree_rules.keep(before, after, edit tx)
    post_rules.keep(before, after, actor, edit tx)
    answer_rules.keep(before, after, actor, edit tx)
    reply_rules.keep(before, after, actor, edit tx)

    // This one stays here, beside the invariant that builds on it. The groups' proofs are only
    // passed on to each mutation while this function has a `proved require` of its own.
    has_no_new_loop = after.parentage.all_changes(before.parentage, (pair, _, tie) => {
      tie is none or not after.closes_a_loop(pair.0, pair.1)
    })

    kept_ancestry = tx.keeps_rule("no new tie makes someone their own ancestor", has_no_new_loop)
    proved require kept_ancestry
  }

  // A new release also tests these on all the rows that it starts with.
  fn invariants(before: State, after: State, edit checks: saved_state.Checks) {
    // `rules` tests each new tie, so this is for the ties that a release starts with.
    starts_with_no_loop = before.parentage.size() > 0 or after.no_tie_closes_a_loop()
    checks.guard_rule("nobody is their own ancestor", starts_with_no_loop)

    // Every change leaves a tree with no loop at all, whether of old ties or of new ones.
    proof lineage.stays_without_loops(before.lines_of_descent(), after.lines_of_descent())
    proved require if before.nobody_is_their_own_ancestor()
        and checks.have_passed()
        and starts_with_no_loop {
      after.nobody_is_their_own_ancestor()
    }
  }
}
