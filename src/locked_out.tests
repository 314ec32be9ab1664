// A host is told who can't sign in, so that they aren't left waiting for someone who can't answer.
import calls { Seen }
import test_tabs { BrowserTab, css }
import server/scenarios { TestClient, anonymous, as_user, checkpoint, wait }
import ./account
import ./helpers/mailboxes { mailed_code }
import ./helpers/mensahs {
  account_id, disable, invited, organized, record_passing, usual_four, Who,
}
import ./helpers/samples { birth }
import ./helpers/screens {
  drafted_to, elder_badges, name_elder, name_spokesperson, pick_spokesperson,
}
import ./helpers/steps { acknowledge, announce, announce_through, confirm, headlines }
import ./main { play }
import ./membership
import ./news
import ./receipts
import ./reset

const advice = "Name a spokesperson who can sign in, to carry it to them."

// The badge beside their name in one part of the screen, or "".
fn mark(tab: BrowserTab, part: Literal, who: Who) -> Text {
  tab.texts(css("{part} .person-row:has([href='/family/{who.id()}']) .badge")).join(", ")
}

test "a host is told which elders can't sign in, and the other elders aren't"
    with scenarios, test_tabs {
  play(() => {
    abena = organized()
    (ama, kwame, _) = (invited(abena, :ama), invited(abena, :kwame), invited(abena, :yaw))
    since = checkpoint()
    abena.send(Server.membership.invite(Who.efua.id(), "efua@example.com"))
    disable(abena, :yaw)

    elders: List<Who> = [:kwame, :efua, :yaw, :akosua]
    host = drafted_to(ama, :akosua)
    for elder in elders { name_elder(host, elder) }
    expect elders.map(who => mark(host, ".first", who))
      == ["", "Can't sign in", "Can't sign in", "No account"]
    expect host.has_text(css(".first"), advice)
    host.click("Send to the elders first")
    expect host.texts(css(".elders .badge"))
      == ["Waiting", "Can't sign in", "Can't sign in", "No account"]
    expect kwame.open_tab(host.address()).texts(css(".elders .badge"))
      == ["Waiting", "Waiting", "Waiting", "No account"]

    anonymous().send(Server.reset.set_password(mailed_code("efua", since), "a-password"))
    wait(5s)
    expect host.texts(css(".elders .badge"))
      == ["Waiting", "Waiting", "Can't sign in", "No account"]
  })
}

test "someone who is disabled later still shows what they did" with scenarios, test_tabs {
  play(() => {
    abena = organized()
    (yaw, id) = (invited(abena, :yaw), announce(abena, [:yaw]))
    yaw.send(Server.receipts.mark_opened(id))
    acknowledge(yaw, id)
    disable(abena, :yaw)
    host = abena.open_tab("/news/{id}")
    host.click(css("summary"))
    expect mark(host, ".elders", :yaw) == "Heard" and mark(host, ".roll", :yaw) == "Opened"
  })
}

test "the preview advises a spokesperson until an elder has one who can sign in"
    with scenarios, test_tabs {
  play(() => {
    abena = organized()
    abena.send(Server.membership.invite(Who.efua.id(), "efua@example.com"))
    host = drafted_to(invited(abena, :ama), :akosua)
    name_elder(host, :akosua)
    expect host.has_text(css(".first"), advice)
    name_spokesperson(host, :akosua, :efua)
    expect mark(host, ".first", :efua) == "Can't sign in" and host.has_text(css(".first"), advice)
    host.click("Remove the spokesperson for Akosua Mensah")
    name_spokesperson(host, :akosua, :abena)
    expect not host.has_text(css(".first"), advice)
  })
}

test "a host finds a spokesperson who can sign in, for a post that was sent with none"
    with scenarios, test_tabs {
  play(() => {
    (abena, ama, kwame, kojo) = usual_four()
    (_, id) = (invited(abena, :esi), announce(ama, [:akosua, :kwame]))
    acknowledge(kwame, id)
    host = ama.open_tab("/news/{id}")
    expect not host.is_visible("Name a spokesperson for Kwame Mensah")
    pick_spokesperson(host, "Name a", :esi)
    expect host.texts(css(".elders .badge")) == ["Waiting for Esi Mensah", "Heard"]
    expect host.texts(css(".elders .danger")) == [] and headlines(kojo) == []

    disable(abena, :esi)
    wait(5s)
    expect host.texts(css(".elders .danger")) == ["Esi Mensah can't sign in."]
    elder = kwame.open_tab("/news/{id}")
    expect elder.texts(css(".elders .badge")) == ["Waiting for Esi Mensah", "Heard"]
    expect not elder.screen().contains("sign in") and elder.count(css(".elders button")) == 0

    host.click("Drop spokesperson for Akosua Mensah")
    expect host.texts(css(".elders .badge")) == ["No account", "Heard"]
    pick_spokesperson(host, "Name a", :kojo)
    confirm(kojo, id)
    expect elder_badges(abena, id) == ["Heard through Kojo Owusu", "Heard"]
  })
}

test "a host is given one reason why a spokesperson can't confirm" with scenarios, test_tabs {
  play(() => {
    (abena, ama, _, _) = usual_four()
    host = ama.open_tab("/news/{announce_through(ama, [(:akosua, :kojo)])}")
    disable(abena, :kojo)
    wait(5s)
    expect host.texts(css(".elders .danger")) == ["Kojo Owusu can't sign in."]
    record_passing(abena, :kojo)
    wait(5s)
    expect host.texts(css(".elders .danger")) == ["Kojo Owusu has passed on."]
    abena.send(Server.membership.remove(account_id(abena, :kojo)))
    wait(5s)
    expect host.texts(css(".elders .danger")) == ["Kojo Owusu has no account."]
  })
}

type Event = invite | join | open | acknowledge | disable | enable | remove

// An event that can't happen just now is refused, and changes nothing.
fn try_event(organizer: TestClient, post_id: Text, who: Who, event: Event) {
  accounts = organizer.send(Server.membership.list())
  account = accounts.first_where(it => it.place == who.id())
  id = account?.id else "nobody"
  _ = match event {
    :invite => organizer.post_call(Server.membership.invite(who.id(), "{who.name}@example.com"))
    :join => {
      if account is none or account?.standing == :invited { _ = invited(organizer, who) }
      return
    }
    :open => session_of(who)?.post_call(Server.receipts.mark_opened(post_id)) else return
    :acknowledge =>
      session_of(who)?.post_call(Server.news.acknowledge(post_id, Seen.of(birth))) else return
    :disable => organizer.post_call(Server.membership.set_disabled(id, true))
    :enable => organizer.post_call(Server.membership.set_disabled(id, false))
    :remove => organizer.post_call(Server.membership.remove(id))
  }
}

fn session_of(who: Who) -> TestClient? {
  wait(1h)  // so that earlier failures don't count against this try
  reply = anonymous().post_call(Server.account.sign_in("{who.name}@example.com", "a-password"))
  if reply.status() < 300 { as_user(who.name).with_login(reply) } else { none }
}

// It learns whether Efua can sign in by trying to, and not from what's saved about her account.
test "each of a host's lists says truly whether someone can sign in, whatever has happened" (
  starts_joined: Bool,
  events: [Event; 6],
) with scenarios, test_tabs {
  set_time_limit(2m)
  play(() => {
    abena = organized()
    (ama, kwame) = (invited(abena, :ama), invited(abena, :kwame))
    if starts_joined { _ = invited(abena, :efua) }
    id = announce(ama, [:efua, :kwame])
    for event in events { try_event(abena, id, :efua, event) }

    has_account = abena.send(Server.membership.list()).any(it => it.place == Who.efua.id())
    obstacle: Text? = if session_of(:efua) is not none {
      none
    } else if has_account {
      "Can't sign in"
    } else {
      "No account"
    }

    host = drafted_to(ama, :akosua)
    expect mark(host, ".later", :efua) == (obstacle else "")
    name_elder(host, :efua)
    expect mark(host, ".first", :efua) == (obstacle else "")
    expect host.has_text(css(".first"), advice) == (obstacle is not none)

    // What she did while she could still counts.
    has_heard = ama.send(Server.news.one(id)).story.awaited == 1
    has_opened = ama.send(Server.receipts.deliveries(id)).any(it => it.is_opened)
    host.visit("/news/{id}")
    host.click(css("summary"))
    expect mark(host, ".elders", :efua) == if has_heard { "Heard" } else { obstacle else "Waiting" }
    expect mark(host, ".roll", :efua) == if has_opened { "Opened" } else { obstacle else "Not yet" }
    expect mark(kwame.open_tab("/news/{id}"), ".elders", :efua)
      == if has_heard { "Heard" } else if has_account { "Waiting" } else { "No account" }
  })
}
