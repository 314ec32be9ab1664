// Ama calls off a gathering that she hosts, for Akosua's descendants and their spouses.
import calls { Edit, Seen }
import tasks
import test_tabs { css }
import server/scenarios { Checkpoint, checkpoint, kill, set_peer, start, stored_rows, wait }
import ./helpers/mailboxes { Mail, mail_to, mailbox, only_mail_to, quiet_moment }
import ./helpers/mensahs {
  Clients, disable, invited, organized, record_passing, the_nine, usual_four, Who,
}
import ./helpers/samples { at_the_hall, at_venue, birth, outdooring, today_at_noon }
import ./helpers/steps {
  acknowledge, announce, announce_through, change_spokesperson, confirm, edit_to, headlines,
  release, take_down, update_readers,
}
import ./hosting
import ./main { play }
import ./news
import ./post { Words }
import ./receipts
import ./recording
import ./replies
import ./revising

const subject = Mail.call_off.subject

// Each of `told` has had one mail, which is a call-off with this link, and nobody else has had any.
fn expect_told(since: Checkpoint, told: [Who], path: Str = "/") {
  wait(1m)
  expect since.outgoing_calls("MAIL").size == told.size
  for who in told {
    sent = only_mail_to(since, who)
    expect sent.header("subject") == subject
    expect sent.body.lines()[0].ends_with(", has called off a gathering.")
    expect sent.body.trim().lines().last() == "https://app.example{path}"
  }

  for secret in [today_at_noon().headline, today_at_noon().message, "The family house"] {
    expect since.places_reached(secret) == []
  }
}

// ## By taking the post down

test "a take-down is mailed to every guest, whatever they answered" with scenarios {
  play(() => {
    clients = Clients()
    (ama, kojo) = (clients.of(:ama), clients.of(:kojo))
    (id, time) = (announce(ama, [], today_at_noon()), Seen.of(today_at_noon().gathers_at()))
    kojo.send(Server.receipts.answer(id, time, :coming))
    kojo.send(Server.replies.add(id, false, "I've booked my flight."))
    clients.of(:esi).send(Server.receipts.answer(id, time, :not_coming))

    since = quiet_moment()
    take_down(ama, id, today_at_noon())
    expect_told(since, the_nine)
    expect only_mail_to(since, :kojo).body
      .starts_with("Ama Boateng, your sister, has called off a gathering.")
    expect headlines(kojo) == []
    for rows in ["posts", "replies", "receipts"] { expect stored_rows(rows).is_empty() }
  })
}

test "the elders and a spokesperson from outside the audience are told too" with scenarios {
  play(() => {
    clients = Clients()
    id = announce_through(clients.of(:ama), [(:akosua, :yaa)], words: today_at_noon())
    confirm(clients.of(:yaa), id, words: today_at_noon())
    acknowledge(clients.of(:kwame), id, today_at_noon())

    since = quiet_moment()
    take_down(clients.of(:ama), id, today_at_noon())
    expect_told(since, the_nine + [Who.yaa])
    expect only_mail_to(since, :yaa).body.starts_with("Ama Boateng, your son's daughter,")
  })
}

test "the wider family isn't told of a gathering that was still held" with scenarios {
  play(() => {
    clients = Clients()

    // Kwame has three parts, and Ama has two.
    pairs: List<(Who, Who)> = [(:akosua, :yaa), (:efua, :kwame), (:kwame, :ama)]
    id = announce_through(clients.of(:ama), pairs, [:akosua, :efua, :kwame], today_at_noon())
    since = quiet_moment()
    take_down(clients.of(:ama), id, today_at_noon())
    expect_told(since, [:yaa, :efua, :kwame])
  })
}

test "taking down a gathering that has begun, or news that has none, mails nobody" with scenarios {
  play(() => {
    ama = Clients().of(:ama)
    (begun, plain) = (announce(ama, [], today_at_noon()), announce(ama, []))
    wait(3h)

    since = checkpoint()
    take_down(ama, begun, today_at_noon())
    take_down(ama, plain)
    expect_told(since, [])
  })
}

test "a take-down that's refused mails nobody, and one that's repeated mails once" with scenarios {
  play(() => {
    (clients, edited) = (Clients(), Words { ..today_at_noon(), message: "Wear white." })
    ama = clients.of(:ama)
    id = announce(ama, [], today_at_noon())
    edit_to(ama, id, edited)

    since = quiet_moment()
    for who in [Who.kojo, Who.abena] {
      expect take_down(clients.of(who), id, edited) fails e and e.kind is :forbidden
    }

    expect take_down(ama, id, today_at_noon()) fails e and e.code == "changed_elsewhere"
    expect_told(since, [])
    take_down(ama, id, edited)
    expect take_down(ama, id, edited) fails e and e.kind is :not_found
    expect_told(since, the_nine)
  })
}

test "a call-off outlasts an outage and a restart, and goes only to those who can still read it"
    with scenarios {
  play(() => {
    clients = Clients()
    (ama, abena) = (clients.of(:ama), clients.of(:abena))
    id = announce(ama, [], today_at_noon())

    since = quiet_moment()
    set_peer("smtp", :down)
    take_down(ama, id, today_at_noon())
    disable(abena, :esi)
    has_yaw_passed = each(false, true)
    if has_yaw_passed { record_passing(abena, :yaw) }
    kill()
    start([])
    set_peer("smtp", :ok)
    wait(15m)
    expect_told(since, the_nine.filter(who => who != :esi and not (has_yaw_passed and who is :yaw)))
  })
}

// ## By an edit

fn without_gathering() -> Words {
  Words { ..today_at_noon(), message: "We'll find another day.", gathering: none }
}

test "an edit that removes the gathering is mailed as a call-off, and the post stays"
    with scenarios {
  play(() => {
    clients = Clients()
    (ama, kojo) = (clients.of(:ama), clients.of(:kojo))
    id = announce(ama, [], today_at_noon())
    kojo.send(Server.replies.add(id, false, "I've booked my flight."))

    since = quiet_moment()
    edit_to(ama, id, without_gathering())
    expect_told(since, the_nine, "/news/{id}")
    expect only_mail_to(since, :kojo).body.lines().join(" ")
      == "Ama Boateng, your sister, has called off a gathering.  https://app.example/news/{id}"
    expect headlines(kojo) == [today_at_noon().headline]
      and kojo.send(Server.news.coming_up()) == []
    expect kojo.send(Server.replies.list(id, none)).newest.map(it => it.text)
      == ["I've booked my flight."]

    afterwards = checkpoint()
    take_down(ama, id, without_gathering())
    expect_told(afterwards, [])
  })
}

test "a held post's call-off asks for it to be heard again, and the family never gets one"
    with scenarios {
  play(() => {
    clients = Clients()
    (ama, pairs) = (clients.of(:ama), [(Who.akosua, Who.yaa), (Who.kwame, Who.efua)])
    id = announce_through(ama, pairs, [:akosua, :kwame, :efua], today_at_noon())
    acknowledge(clients.of(:kwame), id, today_at_noon())

    since = quiet_moment()
    edit_to(ama, id, without_gathering())
    expect_told(since, [:kwame, :yaa, :efua], "/news/{id}")
    to_carry = "Please tell your elder, and confirm that you have."
    expect only_mail_to(since, :kwame).body.lines()[2] == "Please read and acknowledge it:"
    expect only_mail_to(since, :yaa).body.lines()[2] == to_carry
    expect only_mail_to(since, :efua).body.lines()[2]
      == "{to_carry} Please acknowledge it yourself too."

    release(ama, id, without_gathering())
    wait(1m)
    expect only_mail_to(since, :kojo).header("subject") == "Family news"
  })
}

test "a call-off that's waiting when its post is taken down leads to the list of news"
    with scenarios {
  play(() => {
    ama = Clients().of(:ama)
    id = announce(ama, [], today_at_noon())

    since = quiet_moment()
    set_peer("smtp", :down)
    edit_to(ama, id, without_gathering())
    take_down(ama, id, without_gathering())
    set_peer("smtp", :ok)
    wait(15m)
    expect_told(since, the_nine)
  })
}

test "a take-down, an edit and the last acknowledgment that race call it off once" with scenarios {
  play(() => {
    (_, ama, kwame, _) = usual_four()
    (id, seen) = (announce(ama, [:kwame], today_at_noon()), Seen.of(today_at_noon()))
    unticking =
      Server.revising.reword(id, Seen.of(true), Edit.of(today_at_noon(), without_gathering()))

    since = quiet_moment()
    statuses = simulate(only: [], () => tasks.map_index(3, i => match i {
      0 => ama.post_call(Server.hosting.take_down(id, seen)).status()
      1 => ama.post_call(unticking).status()
      else => kwame.post_call(Server.news.acknowledge(id, seen)).status()
    }))

    wait(1m)
    expect statuses[..2].count(status => status == 200) == 1
    has_gone_out = statuses[2] == 200
    for who in [Who.kwame, Who.kojo] {
      expect mailbox(since, who).count(sent => sent.header("subject") == subject)
        == if who is :kwame or has_gone_out { 1 } else { 0 }
    }
  })
}

// ## While the mail waits

test "a call-off isn't sent once the post has a gathering again, unless that's called off too"
    with scenarios {
  play(() => {
    ama = Clients().of(:ama)
    (id, other) = (announce(ama, [], today_at_noon()), announce(ama, [:kwame], today_at_noon()))

    since = quiet_moment()
    set_peer("smtp", :down)
    edit_to(ama, id, without_gathering())
    edit_to(ama, other, without_gathering())
    edit_to(ama, id, today_at_noon())
    is_taken_down = each(false, true)
    if is_taken_down { take_down(ama, id, today_at_noon()) }
    set_peer("smtp", :ok)
    wait(15m)
    for who in the_nine {
      var expected: List<Text> = [if is_taken_down { subject } else { "Family news" }]
      if who is :kwame { expected.push(subject) }  // for the other post
      expect mailbox(since, who).map(it => it.header("subject")).sorted() == expected.sorted()
    }
  })
}

test "a call-off isn't sent to someone who has lost the post, even if that's then taken down"
    with scenarios {
  play(() => {
    clients = Clients()
    ama = clients.of(:ama)
    (held, out) =
      (announce_through(ama, words: today_at_noon()), announce(ama, [], today_at_noon()))
    (is_held, is_taken_down) = (each(true, false), each(true, false))
    id = if is_held { held } else { out }

    since = quiet_moment()
    set_peer("smtp", :down)
    edit_to(ama, id, without_gathering())
    if is_held {
      change_spokesperson(ama, id, :abena, none)
    } else {
      clients.of(:abena).send(Server.recording.untie(Who.adwoa.id(), :spouse, Who.kwame.id()))
      update_readers(ama, id)
    }

    if is_taken_down { take_down(ama, id, without_gathering()) }
    set_peer("smtp", :ok)
    wait(15m)
    told: List<Who> = if is_held { [:kwame] } else { the_nine.filter(who => who != :adwoa) }
    expect_told(since, told, if is_taken_down { "/" } else { "/news/{id}" })
  })
}

test "a new venue or date that's still waiting isn't mailed after a call-off" with scenarios {
  (changed, restarts) =
    (each(at_the_hall(today_at_noon()), outdooring("2027-03-08")), each(false, true))
  play(() => {
    ama = Clients().of(:ama)
    id = announce(ama, [], today_at_noon())

    since = quiet_moment()
    set_peer("smtp", :down)
    edit_to(ama, id, changed)
    wait(1m)
    set_peer("smtp", :ok)
    edit_to(ama, id, without_gathering())
    if restarts {
      wait(5s)  // for the call-off, which a crash could repeat if it were still being sent
      kill()
      start([])
    }

    wait(24h)
    expect_told(since, the_nine, "/news/{id}")
  })
}

test "a call-off takes the place of a held post's first mail, and its release is mailed as usual"
    with scenarios {
  play(() => {
    ama = Clients().of(:ama)
    since = quiet_moment()
    set_peer("smtp", :down)
    id = announce_through(ama, [(:akosua, :yaa)], words: today_at_noon())
    edit_to(ama, id, without_gathering())
    set_peer("smtp", :ok)
    wait(15m)
    expect_told(since, [:kwame, :yaa], "/news/{id}")
    expect only_mail_to(since, :kwame).contains("Please read and acknowledge it")
    expect only_mail_to(since, :yaa).contains("Please tell your elder")

    afterwards = checkpoint()
    release(ama, id, without_gathering())
    wait(1m)
    expect afterwards.outgoing_calls("MAIL").size == 8
    for who in the_nine.filter(who => who != :kwame) { expect mail_to(afterwards, who) == [:news] }
  })
}

test "a mail that was being sent at the call-off isn't tried again if it fails" with scenarios {
  play(() => {
    ama = Clients().of(:ama)
    id = announce(ama, [], today_at_noon())
    _ = quiet_moment()
    set_peer("smtp", :stall)
    edit_to(ama, id, at_the_hall(today_at_noon()))
    wait(5s)

    since = checkpoint()
    set_peer("smtp", :ok)
    edit_to(ama, id, without_gathering())
    wait(24h)
    expect_told(since, the_nine, "/news/{id}")
  })
}

// Each kind of change that queues mail.
type Change = venue | date | message | off_and_on | heard | released | named | readdressed

test "no mail from before a call-off is sent after it, and no other post's is lost" (
  starts_held: Bool,
  changes: [Change; 5],
  is_taken_down: Bool,
) with scenarios {
  set_time_limit(2m)
  play(() => {
    (abena, ama, kwame, kojo) = usual_four()
    (yaa, since) = (invited(abena, :yaa), quiet_moment())
    set_peer("smtp", :down)
    other = announce(ama, [])
    id = announce(ama, if starts_held { [:kwame] } else { [] }, today_at_noon())
    for number, what in changes {
      words = ama.send(Server.news.one(id)).story.words

      // Some of these aren't allowed at this point, and then nothing happens.
      match what {
        :venue => edit_to(ama, id, at_venue(words, "Hall {number}"))
        :date => edit_to(ama, id, outdooring("2027-04-0{number + 1}"))
        :message => edit_to(ama, id, Words { ..words, message: "Message {number}" })
        :off_and_on => for next in [without_gathering(), words] { edit_to(ama, id, next) }
        :heard => acknowledge(kwame, id, words)
        :released => release(ama, id, words)
        :named => change_spokesperson(ama, id, none, :yaa, elder: :kwame)
        :readdressed => {
          abena.send(Server.recording.tie(Who.yaw.id(), :spouse, Who.yaa.id()))
          update_readers(ama, id)
        }
      } catch _ {}
    }

    guests = [(Who.abena, abena), (Who.kwame, kwame), (Who.kojo, kojo), (Who.yaa, yaa)].map(
      ((who, client)) => (who, client.post_call(Server.news.one(id)).status() == 200)
    )
    if is_taken_down {
      take_down(ama, id, ama.send(Server.news.one(id)).story.words)
    } else {
      edit_to(ama, id, without_gathering())
    }

    set_peer("smtp", :ok)
    wait(30m)
    for (who, had_it) in guests {
      sent = mailbox(since, who)
      expect sent.filter(it => not it.contains(other)).map(it => Text(it.header("subject")))
        == if had_it { [subject] } else { [] }
      expect sent.count(it => it.contains(other)) == if who is :yaa { 0 } else { 1 }
    }
  })
}

// ## On the page

const warning = "Its guests will be mailed that the gathering is called off."
const only_the_elders = "While it's held, that's only the elders and any spokespeople."
const untick = "This invites people to a gathering"

test "the host is warned before a take-down, and a guest's link shows what's still coming up"
    with scenarios, test_tabs {
  play(() => {
    clients = Clients()
    ama = clients.of(:ama)
    (id, _) = (announce(ama, [], today_at_noon()), announce(ama, [], outdooring("2027-03-08")))
    (tab, since) = (ama.open_tab("/news/{id}"), quiet_moment())
    tab.click("Take down")
    expect tab.has_text(css("dialog"), "Take this news down?")
    expect tab.has_text(css("dialog"), warning)
    tab.set_network(each(:ok, :lost_reply(1)))
    tab.click("Take it down")
    expect_told(since, the_nine)
    expect tab.address() == "/"

    guest = clients.of(:kojo).open_tab("/")
    expect guest.texts(css(".story h2")) == ["Outdooring on 2027-03-08"]
    expect guest.texts(css(".coming-up b")) == ["Outdooring on 2027-03-08"]
  })
}

test "the host is warned once the gathering is unticked" with scenarios, test_tabs {
  play(() => {
    ama = Clients().of(:ama)
    id = announce(ama, [], today_at_noon())
    (tab, since) = (ama.open_tab("/news/{id}/edit"), quiet_moment())
    tab.type("Message", "We'll find another day.")
    for is_unticked in [false, true, false] {
      expect tab.has_text(css("form .notice"), warning) == is_unticked
      tab.click(untick)
    }

    expect tab.texts(css("form .notice"))
      == ["This has gone out, so the family will see your change at once. {warning}"]
    tab.click("Save")
    expect_told(since, the_nine, "/news/{id}")
  })
}

type Occasion = out | held | begun | no_gathering

test "both warnings say who will be mailed, even on a screen that's older than the gathering"
    with scenarios, test_tabs {
  set_time_limit(2m)
  occasion = each(Occasion.all)
  play(() => {
    host = organized()
    elders: List<Who> = if occasion is :held { [:kwame] } else { [] }
    id = announce(host, elders, if occasion is :no_gathering { birth } else { today_at_noon() })
    (post, editor) = (host.open_tab("/news/{id}"), host.open_tab("/news/{id}/edit"))
    if occasion is :begun { wait(3h) }
    post.click("Take down")
    editor.click(untick)
    if occasion is :no_gathering { editor.click(untick) }
    for shown in post.texts(css("dialog")) + editor.texts(css("form .notice")) {
      expect shown.contains("mail") == (occasion is :out | :held)
      expect shown.contains(warning) == (occasion is :out | :held)
      expect shown.contains(only_the_elders) == (occasion is :held)
    }

    expect post.is_visible("Take it down")
  })
}
