// The mail that tells someone that their turn has come. It names the writer, and leaves the news
// itself to be read after signing in.
import error
import json { Json }
import smtp
import server/backend { Tx }
import server/jobs
import server/mail
import ./account_mail
import ./kinship { Kinship }
import ./mail_settings { Mailer }
import ./membership
import ./person { PersonId }
import ./post { Post }
import ./state { database, State }

data Notice { post_id: Text, to: PersonId }

Notice is Json { is_saved = true }

data Notices {}

Notices is jobs.Queue {
  name = "notices"
  Value = Notice
}

// Tells those whom a post has just reached, and the elders who are being asked again. With no
// `before`, it tells everyone whose turn has come.
pub fn send_for(db: State, edit tx: Tx, post_id: Str, before: Post?) {
  after = db.posts.get(post_id) else panic("a post is saved before its notices are sent")
  for id in after.recipients() {
    if db.account_of(id) is none { continue }
    knows = before is some(was) and was.has_reached(id) and (was.awaits(id) or not after.awaits(id))
    if after.has_reached(id) and not knows {
      Notices {}.add(edit tx, post_id, Notice { post_id, to: id })
    }
  }
}

// Sends the notices until the server stops. account_mail logs what's wrong with the settings.
pub fn keep_sending() {
  (mailer, site_url) = account_mail.read_settings() catch _ { return }
  Notices {}.run_calls(database, :one_peer, job => send(mailer, site_url, job.value))
}

fn send(mailer: Mailer, site_url: Href, notice: Notice) {
  (subject, text) = compose(database.state(), site_url, notice) else return
  account_id = database.state().account_of(notice.to) else return
  member = database.members().get(account_id) else return
  if membership.standing_of(member) != :joined { return }

  address =
    smtp.Address.parse_international(member.name) else fail jobs.give_up(error.other("bad address"))
  sender = smtp.Mailbox { name: "News Through the Family", address: mailer.sender }
  message = smtp.Mail { sender, to: [smtp.Mailbox { name: "", address }], subject, text }
  jobs.require_sent(mail.try_send_smtp(mailer.relay, "", message))
}

// Returns a subject and a text, or none if the notice has been overtaken, as by a take-down.
fn compose(db: State, site_url: Href, notice: Notice) -> (Text, Text)? {
  post = try db.posts.get(notice.post_id)
  kin = Kinship(db.family_tree(), notice.to)
  if not post.has_reached(notice.to) or not kin.tree.is_living(notice.to) { return none }

  writer = kin.relative(post.host)
  who: Text = if writer.relation.is_empty() {
    writer.name
  } else {
    "{writer.name}, {writer.relation},"
  }

  link: Href = "{site_url}/news/{notice.post_id}"
  if post.is_out() {
    return ("Family news", "{who} has news for you.\n\n{link}\n")
  }

  (
    "Family news, for you to hear first",
    "{who} would like you to hear some news first.\n\nPlease read and acknowledge it:\n{link}\n",
  )
}
