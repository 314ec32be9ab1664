import test_tabs { css }
import server/scenarios { move_clock, wait }
import ./audience { Circle, Group }
import ./helpers/mailboxes { mailbox, quiet_moment }
import ./helpers/mensahs { invited, organized, record_passing, remove_from_tree, Who }
import ./helpers/samples { birth, outdooring }
import ./helpers/screens { elder_badges }
import ./helpers/steps {
  acknowledge, address_to, announce, headlines, release, take_down, update_readers,
}
import ./hosting
import ./main { play }
import ./news
import ./recording { Details }

const twins = Words { ..birth, headline: "Twins!" }

test "editing a held post asks its elders again" with scenarios, test_tabs {
  play(() => {
    abena = organized()
    (ama, akosua, kwame) = (invited(abena, :ama), invited(abena, :akosua), invited(abena, :kwame))
    id = announce(ama, [:akosua, :kwame])
    acknowledge(akosua, id)
    wait(1m)
    tab = ama.open_tab("/news/{id}")
    tab.click("Edit")
    tab.type("Headline", "Twins!")
    tab.click("Save")
    expect tab.texts(css(".elders .badge")) == ["Waiting", "Waiting"] and tab.is_visible("Edited")

    expect acknowledge(kwame, id) fails e and e.code == "changed_elsewhere"
    acknowledge(kwame, id, twins)
    expect headlines(abena) == []

    // Saving the same words undoes nothing.
    _ = ama.send(Server.revising.reword(id, Seen.of(true), Edit.of(twins, twins)))
    acknowledge(akosua, id, twins)
    expect headlines(abena) == ["Twins!"] and not abena.send(Server.news.one(id)).was_edited
  })
}

test "a post that's out stays out when its host, and only its host, edits it" with scenarios {
  play(() => {
    abena = organized()
    (ama, kwame) = (invited(abena, :ama), invited(abena, :kwame))
    id = announce(ama, [:kwame])
    acknowledge(kwame, id)
    expect ama.send(Server.revising.reword(id, Seen.of(true), Edit.of(birth, twins))) fails e
      and e.message.contains("has just gone out")

    editing = Server.revising.reword(id, Seen.of(false), Edit.of(birth, twins))
    expect kwame.send(editing) fails e and e.kind is :forbidden
    expect abena.send(editing) fails e and e.kind is :forbidden
    _ = ama.send(editing)
    expect headlines(abena) == ["Twins!"]
  })
}

test "everyone is shown which elders heard a post before its edit" with scenarios, test_tabs {
  play(() => {
    abena = organized()
    [ama, kwame, efua, kojo, yaa] =
      [Who.ama, Who.kwame, Who.efua, Who.kojo, Who.yaa].map(who => invited(abena, who)) else never
    (id, edited) = (announce(ama, [:kwame, :efua]), Words { ..birth, message: "She is Adjoa." })
    acknowledge(kwame, id)
    release(ama, id)
    _ = ama.send(Server.revising.reword(id, Seen.of(false), Edit.of(birth, edited)))
    acknowledge(efua, id, edited)
    abena.send(Server.recording.tie(Who.yaw.id(), :spouse, Who.yaa.id()))
    update_readers(ama, id)
    for reader in [copy ama, copy kwame, kojo, yaa] {
      expect elder_badges(reader, id) == ["Heard before the edit", "Heard"]
    }

    other = announce(ama, [:kwame, :efua])
    acknowledge(kwame, other)
    _ = ama.send(Server.revising.reword(other, Seen.of(true), Edit.of(birth, edited)))
    for elder in [kwame, efua] { acknowledge(elder, other, edited) }
    expect elder_badges(ama, other) == ["Heard", "Heard"]
  })
}

test "what an elder heard doesn't depend on the server's clock" with scenarios, test_tabs {
  (before_edit, after_edit) = (each(-1h, 1h), each(-1h, 1h))
  play(() => {
    abena = organized()
    (kwame, efua) = (invited(abena, :kwame), invited(abena, :efua))
    id = announce(abena, [:kwame, :efua])
    acknowledge(kwame, id)
    release(abena, id)
    move_clock(before_edit)
    _ = abena.send(Server.revising.reword(id, Seen.of(false), Edit.of(birth, twins)))
    move_clock(after_edit)
    acknowledge(efua, id, twins)
    expect elder_badges(abena, id) == ["Heard before the edit", "Heard"]
  })
}

test "a change to the tree changes a post's readers only when its host says so"
    with scenarios, test_tabs {
  play(() => {
    abena = organized()
    (ama, yaa, adwoa) = (invited(abena, :ama), invited(abena, :yaa), invited(abena, :adwoa))
    id = announce(ama, [])
    abena.send(Server.recording.tie(Who.yaw.id(), :spouse, Who.yaa.id()))
    abena.send(Server.recording.untie(Who.adwoa.id(), :spouse, Who.kwame.id()))
    expect headlines(yaa) == [] and headlines(adwoa) == ["A girl!"]
    expect abena.send(Server.revising.drift(id)) fails e and e.kind is :forbidden
    seen = Seen.of(ama.send(Server.revising.drift(id)))
    expect abena.send(Server.revising.readdress(id, seen)) fails e and e.kind is :forbidden

    tab = ama.open_tab("/news/{id}")
    expect tab.texts(css(".drift p"))
      == ["Now in this audience: Yaa Owusu", "No longer in it: Adwoa Mensah"]
    tab.click("Update who gets this")
    expect headlines(yaa) == ["A girl!"]
      and headlines(adwoa) == []
      and tab.count(css(".drift")) == 0
  })
}

test "an old post is the newest for someone who has just been added to it" with scenarios {
  play(() => {
    abena = organized()
    (yaa, kojo, id) = (invited(abena, :yaa), invited(abena, :kojo), announce(abena, []))
    wait(1h)
    _ = abena.send(Server.revising.reword(id, Seen.of(false), Edit.of(birth, twins)))
    chairs = Words { ..birth, headline: "Chairs" }
    _ = abena.send(Server.hosting.publish(address_to(abena, [:everyone], []), chairs))
    wait(1h)
    abena.send(Server.recording.tie(Who.yaw.id(), :spouse, Who.yaa.id()))
    update_readers(abena, id)
    expect headlines(yaa) == ["Twins!", "Chairs"] and headlines(kojo) == ["Chairs", "Twins!"]
    expect not yaa.send(Server.news.one(id)).was_edited
  })
}

test "updating who gets a held post doesn't send it past its elders" with scenarios {
  play(() => {
    abena = organized()
    (ama, kwame, yaa) = (invited(abena, :ama), invited(abena, :kwame), invited(abena, :yaa))
    id = announce(ama, [:kwame])
    abena.send(Server.recording.tie(Who.yaw.id(), :spouse, Who.yaa.id()))
    update_readers(ama, id)
    expect headlines(abena) == [] and headlines(yaa) == []

    acknowledge(kwame, id)
    expect headlines(abena) == ["A girl!"] and headlines(yaa) == ["A girl!"]
  })
}

test "updating who gets a post adds nobody whom its host wasn't shown" with scenarios {
  play(() => {
    abena = organized()
    (yaa, id) = (invited(abena, :yaa), announce(abena, []))
    seen = Seen.of(abena.send(Server.revising.drift(id)))
    abena.send(Server.recording.tie(Who.yaw.id(), :spouse, Who.yaa.id()))
    expect abena.send(Server.revising.readdress(id, seen)) fails e and e.code == "changed_elsewhere"
    expect headlines(yaa) == []
  })
}

// ## An update that can't be made

test "a post keeps its readers if its forebear is removed, and its host is told why"
    with scenarios, test_tabs {
  play(() => {
    abena = organized()
    others: List<Who> = [:kwame, :efua, :yaw, :adwoa, :kofi, :esi, :daniel, :yaa]
    for who in others { _ = invited(abena, who) }
    (ama, kojo, words) = (invited(abena, :ama), invited(abena, :kojo), outdooring("2027-03-08"))
    groups: List<Group> = [
      :around(:descendants_and_spouses, Who.akosua.id()),
      :around(:alone, Who.yaa.id()),
    ]
    id = ama.send(Server.hosting.publish(address_to(ama, groups, []), words))
    remove_from_tree(abena, :akosua)
    children = [Who.kwame, Who.efua, Who.yaw].map(who => who.id())
    abena.send(Server.recording.add_relative(children, :parent, Details(Who.akosua.person())))

    why = "You can't update who gets this, because one of its groups is built on someone who has been removed from the tree."
    expect update_readers(ama, id) fails e and e.message == why
    tab = ama.open_tab("/news/{id}")
    expect tab.has_text(css(".drift"), why) and not tab.is_visible("Update who gets this")
    expect headlines(kojo) == [words.headline]

    since = quiet_moment()
    take_down(ama, id, words)
    wait(1m)
    for who in others + [Who.kojo, Who.abena] { expect mailbox(since, who).size == 1 }
  })
}

test "only “One person” can be updated once its person is removed, and any once they pass on"
    with scenarios {
  (circle, is_removed) = (each(Circle.all), each(true, false))
  play(() => {
    abena = organized()
    groups: List<Group> = [:around(:alone, Who.kojo.id()), :around(circle, Who.akosua.id())]
    id = abena.send(Server.hosting.publish(address_to(abena, groups, []), birth))
    if is_removed { remove_from_tree(abena, :akosua) } else { record_passing(abena, :akosua) }
    seen = Seen.of(abena.send(Server.revising.drift(id)))
    expect abena.post_call(Server.revising.readdress(id, seen)).status()
      == if is_removed and circle != :alone { 400 } else { 200 }
  })
}

test "an update that would leave a post with no readers is refused, until the tree is put right"
    with scenarios, test_tabs {
  play(() => {
    abena = organized()
    ama = invited(abena, :ama)
    to_yaws = address_to(ama, [:around(:descendants, Who.yaw.id())], [])
    id = ama.send(Server.hosting.publish(to_yaws, birth))
    abena.send(Server.recording.untie(Who.abena.id(), :parent, Who.yaw.id()))

    why = "You can't update who gets this, because nobody would be left to read it."
    expect update_readers(ama, id) fails e and e.message == why
    tab = ama.open_tab("/news/{id}")
    expect tab.has_text(css(".drift"), why) and not tab.is_visible("Update who gets this")
    expect headlines(abena) == ["A girl!"]

    abena.send(Server.recording.tie(Who.esi.id(), :parent, Who.yaw.id()))
    wait(5s)
    tab.click("Update who gets this")
    expect headlines(abena) == []
  })
}
