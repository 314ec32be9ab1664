// Who is mailed about each change to a post. The change queues a notice for each of them, which
// waits for the mail relay. notice_mail.stet then says which mail that becomes.
import error
import json { Json }
import smtp
import server/backend { Tx }
import server/jobs
import server/mail
import server/members
import server/private_rows
import server/saved_state
import ./access { is_their_turn }
import ./account_mail
import ./mail_settings { Mailer }
import ./membership
import ./notice_mail { compose, Heading, is_still_for_them }
import ./person { PersonId }
import ./post { Post }
import ./state { database, State }

// Why someone is to be mailed.
pub type Reason =
  | their_turn  // The post has reached them, or they have to hear it afresh.
  | to_carry
  | new_venue
  | called_off(host: PersonId)  // The post may be gone when this is sent.

pub data Notice { post_id: Text, to: PersonId, reason: Reason }

pub Notice is Json {
  is_saved = true
  version = 2

  fn upgrade(take old: NoticeV1) -> Notice {
    Notice { post_id: old.post_id, to: old.to, reason: old.reason() }
  }
}

pub Reason is Json

// Mail may be waiting in this form, or be in a backup. At most one of its last three was ever set.
data NoticeV1 {
  post_id: Text,
  to: PersonId,
  is_of_new_venue: Bool = false,
  is_to_carry: Bool = false,
  called_off_by: PersonId? = none,
}

pub NoticeV1 is Json

fn NoticeV1.reason(self) -> Reason {
  if @called_off_by is some(host) { return :called_off(host) }
  if @is_of_new_venue { return :new_venue }
  if @is_to_carry { :to_carry } else { :their_turn }
}

data Notices {}

Notices is jobs.Queue {
  name = "notices"
  Value = Notice
}

// This is the only way that a notice is queued, as main.stet claims.
fn queue(edit tx: Tx, notice: Notice) {
  owner = if notice.reason is :called_off(_) {
    call_off_owner(notice.post_id, notice.to)
  } else {
    notice.post_id
  }

  Notices {}.add(edit tx, owner, notice)
}

// ## Who is told

// Each of these queues at most one notice for a person, and each mutation claims to make one call.
pub spec fn mailings() -> Int {
  send_for.calls.size + send_for_new_venue.calls.size + send_for_call_off.calls.size
}

// No notice has been queued for them so far.
spec fn has_none_yet(id: PersonId) -> Bool {
  every queue(_, earlier) returned _ { earlier.to != id }
}

// Tells those whom a post has just reached, and the elders and spokespeople who are being asked
// afresh. With no `before`, it tells everyone whose turn has come.
pub fn send_for(db: State, edit tx: Tx, post_id: Str, before: Post?) {
  claim before queue(_, notice) {
    has_none_yet(notice.to) and notice.reason is not :called_off(_)
  }

  after = db.posts.get(post_id) else panic("a post is saved before its notices are sent")
  if before is some(was) {
    dropped = was.recipients().filter(id => was.has_reached(id) and not after.has_reached(id))
    withdraw_call_off(edit tx, post_id, dropped)
  }

  people = after.recipients()
  for done, id in people {
    invariant every queue(_, notice) returned _ { people[..done].has(notice.to) }

    if db.account_of(id) is none { continue }
    if is_given_an_elder_to_tell(db, before, after, id) {
      queue(edit tx, Notice { post_id, to: id, reason: :to_carry })
    } else if is_given_their_turn(before, after, id) {
      queue(edit tx, Notice { post_id, to: id, reason: :their_turn })
    }
  }
}

fn is_given_an_elder_to_tell(db: State, before: Post?, after: Post, id: PersonId) -> Bool {
  if after.is_out() { return false }
  db.elders_to_tell(after, id).any(elder => {
    was = before else return true
    is_newly_named = was.spokesperson_of(elder) != id
    is_newly_named or has_to_hear_again(was, after, elder)
  })
}

fn is_given_their_turn(before: Post?, after: Post, id: PersonId) -> Bool {
  if not after.has_reached(id) { return false }
  was = before else return true
  is_newly_reached = not was.has_reached(id)
  is_newly_reached or has_to_hear_again(was, after, id)
}

// Whether the change cleared their acknowledgment.
fn has_to_hear_again(was: Post, after: Post, elder: PersonId) -> Bool {
  after.awaits(elder) and not was.awaits(elder)
}

// Tells everyone whose turn has come, apart from the host.
pub fn send_for_new_venue(db: State, edit tx: Tx, post_id: Str, post: Post) {
  claim before queue(_, notice) {
    has_none_yet(notice.to) and notice.reason is not :called_off(_)
  }

  for id in post.recipients() {
    if db.account_of(id) is not none and post.has_reached(id) {
      queue(edit tx, Notice { post_id, to: id, reason: :new_venue })
    }
  }
}

// Tells the same people that its gathering is off. The wider family was never invited to one that's
// still held, and mustn't learn of it now.
pub fn send_for_call_off(db: State, edit tx: Tx, post_id: Str, post: Post) {
  claim before queue(_, notice) {
    has_none_yet(notice.to)
      and is_their_turn(post, notice.to)
      and notice.post_id == post_id
      and notice.reason == :called_off(post.host)
  }

  claim every id: PersonId {
    if id != post.host and is_their_turn(post, id) and db.account_of(id) is not none {
      any queue(_, notice) returned _ { notice.to == id }
    }
  }

  // Mail goes in any order, and any from before this would sound as if it were back on.
  Notices {}.remove_for(edit tx, post_id)

  people = post.recipients()
  for done, id in people {
    invariant every queue(_, notice) returned _ { people[..done].has(notice.to) }
    invariant every told in people[..done] {
      if is_their_turn(post, told) and db.account_of(told) is not none {
        any queue(_, notice) returned _ { notice.to == told }
      }
    }

    if db.account_of(id) is not none and post.has_reached(id) {
      queue(edit tx, Notice { post_id, to: id, reason: :called_off(post.host) })
    }
  }
}

// Drops any call-off that's still waiting for these people. `send` couldn't tell that it's stale,
// since it can't read a post's words, or see who had a post that's gone.
pub fn withdraw_call_off(edit tx: Tx, post_id: Str, people: [PersonId]) {
  for id in people { Notices {}.remove_for(edit tx, call_off_owner(post_id, id)) }
}

// A queue removes jobs by their owner. Each call-off has its own, and a post owns its other mail.
fn call_off_owner(post_id: Str, to: PersonId) -> Text { "{post_id} off {to}" }

// ## Sending

// Sends the notices until the server stops. account_mail logs what's wrong with the settings.
pub fn keep_sending() {
  (mailer, site_url) = account_mail.read_settings() catch _ { return }
  Notices {}.run_calls(database, :one_peer, job => send(mailer, site_url, job))
}

// This is the only way that news is mailed, as main.stet claims. A notice may have waited for days,
// so whose turn it is gets looked up afresh.
pub fn send(mailer: Mailer, site_url: Href, job: jobs.Job<Notice>) {
  claim before mail.try_send_smtp(_, _, sent) {
    last saved_state.Database<State>.state returned saved
      and last saved_state.Database<State>.members returned accounts
      and is_due(saved, accounts, job.value, sent)
  }

  claim before mail.try_send_smtp(_, _, sent) {
    (sent.subject == Heading.called_off.subject) == (job.value.reason is :called_off(_))
  }

  claim mail.try_send_smtp.calls.size <= 1
  claim never uses network except [mail.try_send_smtp]
  claim never uses private_rows.read_as

  (db, notice) = (database.state(), job.value)
  (subject, text) = compose(db, site_url, notice) else return
  account_id = db.account_of(notice.to) else return
  member = database.members().get(account_id) else return
  if membership.standing_of(member) != :joined { return }

  address =
    smtp.Address.parse_international(member.name) else fail jobs.give_up(error.other("bad address"))
  sender = smtp.Mailbox { name: "News Through the Family", address: mailer.sender }
  message = smtp.Mail { sender, to: [smtp.Mailbox { name: "", address }], subject, text }

  // The key lets a mailbox hide a repeat. Its wording may differ, but it's about the same change.
  jobs.require_sent(mail.try_send_smtp(mailer.relay, job.idempotency_key, message))
}

// The mail goes to one address, which is that of an account in use by someone whose turn has come.
spec fn is_due(db: State, accounts: members.Members, notice: Notice, sent: smtp.Mail) -> Bool {
  is_still_for_them(db, notice)
    and sent.to.size == 1
    and sent.cc.is_empty()
    and sent.bcc.is_empty()
    and any account_id: Text {
      db.places.row(account_id) == notice.to
        and accounts.get(account_id) is some(member)
        and member.name == sent.to[0].address.as_str()
        and not member.disabled
        and not member.invited
    }
}
