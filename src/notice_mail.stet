// Which mail a notice becomes, and how that's worded. A notice may have waited for days, so this
// goes by how things stand when it's sent. Each mail names the writer, and leaves the news itself
// to be read after signing in.
import ./access { is_their_turn }
import ./kinship { Kinship, Relative }
import ./kinship_rules { introduces }
import ./notices { Notice, Reason }
import ./person { PersonId }
import ./post { Post }
import ./state { State }

// ## Who gets which mail

type AsElder = no | awaited | has_heard

// They have `lost_their_elder` if one has passed on or been removed, and they have no other to
// tell.
type AsSpokesperson = no | has_one_to_tell | all_have_heard | lost_their_elder

// A held post that loses its gathering has to be heard again, and the call-off is its only mail, so
// that makes the request.
table mail_for(
  reason: Reason,
  is_held: Bool,
  elder: AsElder,
  spokesperson: AsSpokesperson,
) -> (Heading, Request) {
  :their_turn    | true | :awaited or :has_heard | _                                   => (:hear_first, :acknowledge)
  :their_turn    | _    | _                      | _                                   => (:news, :nothing)
  :to_carry      | _    | :awaited               | :has_one_to_tell or :all_have_heard => (:carry, :tell_and_acknowledge)
  :to_carry      | _    | _                      | :has_one_to_tell or :all_have_heard => (:carry, :tell)
  :to_carry      | true | :awaited               | _                                   => (:hear_first, :acknowledge)
  :to_carry      | _    | _                      | _                                   => (:news, :nothing)
  :new_venue     | _    | _                      | _                                   => (:new_venue, :nothing)
  :called_off(_) | true | :awaited               | :has_one_to_tell                    => (:called_off, :tell_and_acknowledge)
  :called_off(_) | true | _                      | :has_one_to_tell                    => (:called_off, :tell)
  :called_off(_) | true | :awaited               | _                                   => (:called_off, :acknowledge)
  :called_off(_) | _    | _                      | _                                   => (:called_off, :nothing)
}

fn as_elder(post: Post, id: PersonId) -> AsElder {
  if not post.elders.has(id) { return :no }
  if post.awaits(id) { :awaited } else { :has_heard }
}

fn as_spokesperson(db: State, post: Post, id: PersonId) -> AsSpokesperson {
  if not post.is_spokesperson(id) { return :no }
  if not db.elders_to_tell(post, id).is_empty() { return :has_one_to_tell }
  are_all_living = post.elders_of(id).all(elder => db.life_of(elder) is :living)
  if are_all_living { :all_have_heard } else { :lost_their_elder }
}

// ## Its words

pub table Heading | subject: Str                                | opening: Str {
  news            | "Family news"                               | "has news for you."
  hear_first      | "Family news, for you to hear first"        | "would like you to hear some news first."
  carry           | "Family news, for you to carry to an elder" | "asks you to carry news to an elder."
  new_venue       | "A family gathering's place has changed"    | "has changed the place of a gathering."
  called_off      | "A family gathering has been called off"    | "has called off a gathering."
}

type Request = nothing | acknowledge | tell | tell_and_acknowledge | see_other_news

// `who` introduces the writer. Returns a subject and a text.
fn worded(heading: Heading, request: Request, who: Str, link: Href) -> (Text, Text) {
  elder = if heading is :carry { "them" } else { "your elder" }
  asking: Text = match request {
    :nothing => ""
    :acknowledge => "Please read and acknowledge it:\n"
    :tell => "Please tell {elder}, and confirm that you have.\n"
    :tell_and_acknowledge =>
      "Please tell {elder}, and confirm that you have. Please acknowledge it yourself too.\n"
    :see_other_news => "See what's still coming up:\n"
  }

  (heading.subject, "{who} {heading.opening}\n\n{asking}{link}\n")
}

// How a mail to `reader` begins, as in "Ama Boateng, your sister,".
fn introduction(db: State, reader: PersonId, host: PersonId) -> Text {
  writer = Kinship(db.family_tree(), reader).relative(host)
  if writer.relation.is_empty() { writer.name } else { "{writer.name}, {writer.relation}," }
}

// ## Whether it's still due

// Returns a subject and a text, or none if the notice has been overtaken, as by a take-down.
pub fn compose(db: State, site_url: Href, notice: Notice) -> (Text, Text)? {
  claim (result is not none)
    == (is_still_for_them(db, notice)
      and (if notice.reason is :to_carry and db.posts.row(notice.post_id) is some(saved) {
        saved.is_spokesperson(notice.to) or saved.awaits(notice.to)
      })
      and db.people.row(notice.to)?.is_late == false)

  claim if result is some((_, text)) and writer_of(db, notice) is some(host_id) {
    any host: Relative {
      introduces(db.family_tree(), notice.to, host_id, host)
        and text.starts_with(
          if host.relation == "" { "{host.name}" } else { "{host.name}, {host.relation}," }
        )
    }
  }

  claim if result is some((subject, _)) {
    (subject == Heading.called_off.subject) == (notice.reason is :called_off(_))
  }

  // Nobody is asked to carry news unless they speak for someone who is living.
  claim if result is some((subject, _)) and subject == Heading.carry.subject {
    db.posts.row(notice.post_id) is some(saved) and any elder, named in saved.spokespeople {
      named.id == notice.to and db.people.row(elder)?.is_late == false
    }
  }

  if db.life_of(notice.to) != :living { return none }
  post = db.posts.get(notice.post_id) else {
    :called_off(host) = notice.reason else return none
    return worded(:called_off, :see_other_news, introduction(db, notice.to, host), "{site_url}/")
  }

  if not is_still_wanted(post, notice) { return none }
  (elder, spokesperson) = (as_elder(post, notice.to), as_spokesperson(db, post, notice.to))
  (heading, request) = mail_for(notice.reason, not post.is_out(), elder, spokesperson)
  link: Href = "{site_url}/news/{notice.post_id}"
  worded(heading, request, introduction(db, notice.to, post.host), link)
}

fn is_still_wanted(post: Post, notice: Notice) -> Bool {
  if not post.has_reached(notice.to) { return false }
  if notice.reason != :to_carry { return true }

  // Someone who has been dropped meanwhile has nothing to be asked, unless they're an elder too.
  post.is_spokesperson(notice.to) or post.awaits(notice.to)
}

// Only a call-off outlasts its post. Their turn had come when it was queued.
pub spec fn is_still_for_them(db: State, notice: Notice) -> Bool {
  post = db.posts.row(notice.post_id) else return notice.reason is :called_off(_)
  is_their_turn(post, notice.to)
}

spec fn writer_of(db: State, notice: Notice) -> PersonId? {
  if db.posts.row(notice.post_id) is some(post) { return post.host }
  if notice.reason is :called_off(host) { host } else { none }
}
