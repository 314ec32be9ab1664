// A spokesperson carries news to an elder. Ama hosts, to Akosua's descendants and their spouses.
import calls { Edit, Seen }
import test_tabs { BrowserTab, css }
import server/scenarios { wait }
import ./helpers/mensahs { invited, record_passing, usual_four, Who }
import ./helpers/samples { birth }
import ./helpers/screens { elder_badges, guidance_on }
import ./helpers/steps { acknowledge, announce, announce_through, confirm, headlines, release }
import ./main { play }
import ./news
import ./post { Words }
import ./receipts
import ./revising

test "a spokesperson sees a post at once, and keeps it, even from outside its audience"
    with scenarios {
  play(() => {
    (abena, ama, _, kojo) = usual_four()
    yaa = invited(abena, :yaa)
    id = announce_through(ama, [(:akosua, :yaa)])
    expect headlines(yaa) == ["A girl!"] and headlines(kojo) == [] and headlines(abena) == []
    release(ama, id)
    expect headlines(yaa) == ["A girl!"] and headlines(kojo) == ["A girl!"]
  })
}

test "news isn't sent with a spokesperson who couldn't carry it" with scenarios {
  play(() => {
    (abena, ama, _, _) = usual_four()
    record_passing(abena, :kojo)
    refusals: List<(Who, Who, Text)> = [
      (:kwame, :kwame, "Kwame Mensah can't be their own spokesperson."),
      (:akosua, :kwabena, "Kwabena Mensah has passed on."),
      (:akosua, :kojo, "Kojo Owusu has passed on."),
      (:akosua, :baby, "Baby Boateng has no account, so can't be a spokesperson."),
      (:efua, :abena, "Only an elder can have a spokesperson."),
    ]

    for (elder, spokesperson, why) in refusals {
      expect announce_through(ama, [(elder, spokesperson)]) fails e and e.message == why
    }

    expect headlines(ama) == []
  })
}

test "the host's list of who has opened a post has each spokesperson once" with scenarios {
  play(() => {
    (abena, ama, _, _) = usual_four()
    _ = invited(abena, :yaa)
    pairs: List<(Who, Who)> = [
      (:akosua, :yaa), (:efua, :yaa), (:yaw, :kwame), (:kofi, :abena), (:kwame, :ama),
    ]
    id = announce_through(ama, pairs, pairs.map(pair => pair.0))
    listed = ama.send(Server.receipts.deliveries(id)).map(it => it.addressee.relative.id)
    expect listed.sorted() == Who.all.filter(who => who is not :ama | :kwabena).map(who => who.id())
  })
}

// ## Confirming

fn buttons(tab: BrowserTab) -> List<Text> {
  wait(2s)
  tab.texts(css(".acknowledge button"))
}

test "a spokesperson's confirmation counts for the elder, and is shown as the spokesperson's"
    with scenarios, test_tabs {
  play(() => {
    (abena, ama, kwame, kojo) = usual_four()
    id = announce_through(ama)
    for insider in [copy ama, copy kwame, copy abena] {
      expect elder_badges(insider, id) == ["Waiting for Abena Mensah", "Waiting"]
    }

    tab = abena.open_tab("/")
    expect tab.texts(css(".stage")) == ["Open this to carry it to Akosua Mensah"]
    tab.click("A girl!")
    tab.click("I have told Akosua Mensah")
    expect buttons(tab) == [] and headlines(kojo) == []
    acknowledge(kwame, id)
    expect elder_badges(kojo, id) == ["Heard through Abena Mensah", "Heard"]
  })
}

test "an elder who speaks for two others has a button for each" with scenarios, test_tabs {
  play(() => {
    (abena, ama, _, kojo) = usual_four()
    (efua, _) = (invited(abena, :efua), invited(abena, :yaw))
    id = announce_through(ama, [(:akosua, :efua), (:yaw, :efua)], [:akosua, :yaw, :efua])
    tab = efua.open_tab("/news/{id}")
    expect buttons(tab)
      == ["I have heard this news", "I have told Akosua Mensah", "I have told Yaw Mensah"]
    tab.click("I have heard this news")
    tab.click("I have told Akosua Mensah")
    expect buttons(tab) == ["I have told Yaw Mensah"] and headlines(kojo) == []
    expect tab.is_visible("2 of 3 acknowledged. The wider family can't see this yet.")
    tab.click("I have told Yaw Mensah")
    expect elder_badges(kojo, id)
      == ["Heard through Efua Owusu", "Heard through Efua Owusu", "Heard"]
  })
}

test "a spokesperson is told what's left to do" with scenarios, test_tabs {
  play(() => {
    (abena, ama, _, kojo) = usual_four()
    id = announce_through(ama, [(:akosua, :kojo), (:yaa, :kojo)], [:akosua, :yaa, :kwame])
    (tab, has_heard) = (kojo.open_tab("/news/{id}"), "Akosua Mensah has heard")
    expect guidance_on(tab)
      == ["Tell them first, and then confirm it here. That counts as their acknowledgment."]
    tab.click("I have told Akosua Mensah")
    release(ama, id)
    expect guidance_on(tab) == [
      "It has since been released to the family, but you can still tell them and confirm it.",
      has_heard,
    ]
    record_passing(abena, :yaa)
    expect guidance_on(tab)
      == ["There's nobody left for you to tell.", has_heard, "Nothing to do for Yaa Owusu"]
  })
}

test "a host who speaks for one elder still waits for the other" with scenarios, test_tabs {
  play(() => {
    (_, ama, _, kojo) = usual_four()
    id = announce_through(ama, [(:akosua, :ama)])
    ama.open_tab("/news/{id}").click("I have told Akosua Mensah")
    expect elder_badges(ama, id) == ["Heard through Ama Boateng", "Waiting"]
      and headlines(kojo) == []
  })
}

test "a confirmation is for the words that were on the screen" with scenarios, test_tabs {
  play(() => {
    (abena, ama, kwame, kojo) = usual_four()
    id = announce_through(ama)
    (second, third) =
      (Words { ..birth, message: "Twins!" }, Words { ..birth, message: "Triplets!" })
    confirm(abena, id)
    _ = ama.send(Server.revising.reword(id, Seen.of(true), Edit.of(birth, second)))
    expect confirm(abena, id) fails e and e.code == "changed_elsewhere"
    expect elder_badges(ama, id) == ["Waiting for Abena Mensah", "Waiting"]

    confirm(abena, id, words: second)
    acknowledge(kwame, id, second)
    _ = ama.send(Server.revising.reword(id, Seen.of(false), Edit.of(second, third)))
    confirm(abena, id, words: third)  // The first one stands.
    expect elder_badges(kojo, id)
      == ["Heard through Abena Mensah before the edit", "Heard before the edit"]
  })
}

test "nobody confirms for another's elder, or for one who has passed on" with scenarios {
  play(() => {
    (abena, ama, kwame, kojo) = usual_four()
    id = announce_through(ama)
    expect confirm(abena, id, :kwame) fails e and e.kind is :forbidden
    expect acknowledge(abena, id) fails e and e.kind is :forbidden
    for other in [copy ama, copy kwame] {
      expect confirm(other, id) fails e and e.kind is :forbidden
    }

    expect confirm(kojo, id) fails e and e.kind is :not_found
    record_passing(abena, :akosua)
    expect confirm(abena, id) fails e and e.message == "Akosua Mensah can no longer be told."
    story = abena.send(Server.news.one(id)).story
    expect story.awaited == 2 and story.to_tell == []
  })
}

test "the wider family is told only of a spokesperson through whom an elder heard"
    with scenarios, test_tabs {
  play(() => {
    (abena, ama, kwame, kojo) = usual_four()
    esi = invited(abena, :esi)
    id = announce_through(ama, [(:akosua, :abena), (:kwame, :esi)])
    acknowledge(kwame, id)
    expect buttons(esi.open_tab("/news/{id}")) == []
    confirm(esi, id, :kwame)  // from a screen that's out of date
    expect elder_badges(ama, id) == ["Waiting for Abena Mensah", "Heard"]

    release(ama, id)
    tab = kojo.open_tab("/news/{id}")
    expect tab.texts(css(".elders b")) == ["Kwame Mensah"] and elder_badges(kojo, id) == ["Heard"]
    for name in ["Esi", "Abena"] { expect not tab.received_text().contains(name) }
    abena.open_tab("/news/{id}").click("I have told Akosua Mensah")
    expect elder_badges(kojo, id) == ["Heard through Abena Mensah", "Heard"]
  })
}

test "a post tops a spokesperson's list until all of their elders have heard" with scenarios {
  play(() => {
    (abena, ama, kwame, _) = usual_four()
    id = announce_through(ama, [(:akosua, :abena), (:kwame, :abena)])
    wait(1h)
    _ = announce(ama, [], Words { ..birth, headline: "Chairs" })
    if each(true, false) { release(ama, id) }
    acknowledge(kwame, id)
    expect headlines(abena) == ["A girl!", "Chairs"]
    if each(true, false) { confirm(abena, id) } else { record_passing(abena, :akosua) }
    expect headlines(abena) == ["Chairs", "A girl!"]
  })
}
