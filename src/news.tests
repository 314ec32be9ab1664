import tasks
import test_tabs { css }
import server/scenarios { anonymous, wait }
import ./helpers/mensahs { Clients, invited, organized, Who }
import ./helpers/samples { birth }
import ./helpers/screens { guidance_on }
import ./helpers/steps { acknowledge, announce, headlines, release }
import ./main { play }

test "the wider family waits for every elder, and outsiders never hear" with scenarios {
  play(() => {
    abena = organized()
    [ama, akosua, kwame, yaa] =
      [Who.ama, Who.akosua, Who.kwame, Who.yaa].map(who => invited(abena, who)) else never
    id = announce(ama, [:akosua, :kwame])
    expect headlines(akosua) == ["A girl!"] and headlines(kwame) == ["A girl!"]

    // One elder twice isn't two elders, and the host can't stand in for the other.
    acknowledge(akosua, id)
    acknowledge(akosua, id)
    expect acknowledge(ama, id) fails e
      and e.message == "Only the elders who were named can do that."
    expect headlines(abena) == []
    expect abena.send(Server.news.one(id)) fails e and e.kind is :not_found

    acknowledge(kwame, id)
    expect headlines(abena) == ["A girl!"]
      and headlines(kwame) == ["A girl!"]
      and headlines(yaa) == []
    expect yaa.send(Server.news.one(id)) fails e and e.kind is :not_found
    expect anonymous().send(Server.news.one(id)) fails e and e.kind is :signed_out
  })
}

test "elders who acknowledge at once are both counted, even as the host releases it"
    with scenarios {
  play(() => {
    abena = organized()
    callers = [Who.akosua, Who.kwame, Who.ama].map(who => invited(abena, who))
    id = announce(callers[2], [:akosua, :kwame])
    count = each(2, 3)
    simulate(only: [], () => {
      _ = tasks.map_index(count, i => {
        if i < 2 { acknowledge(callers[i], id) } else { release(callers[i], id) }
      })
    })

    expect headlines(abena) == ["A girl!"] and abena.send(Server.news.one(id)).elders.size == 2
  })
}

test "news that was held is new when it arrives, and an elder's own comes first" with scenarios {
  play(() => {
    abena = organized()
    (ama, kwame) = (invited(abena, :ama), invited(abena, :kwame))
    id = announce(ama, [:kwame])
    wait(1h)
    _ = announce(ama, [], Words { ..birth, headline: "Chairs" })
    wait(1h)
    expect headlines(kwame) == ["A girl!", "Chairs"]
    acknowledge(kwame, id)
    expect headlines(kwame) == ["Chairs", "A girl!"] and headlines(abena) == ["A girl!", "Chairs"]
  })
}

test "a search finds the writer, the headline or the message, whatever their case and accents"
    with scenarios {
  play(() => {
    abena = organized()
    _ = announce(abena, [], Words { headline: "Renée is here", message: "Ɛyɛ anigye." })
    for search in ["abena MENSAH", " renee ", "RENÉE", "ɛyɛ", " "] {
      expect abena.send(Server.news.feed(search, 1)).stories.size == 1
    }

    expect abena.send(Server.news.feed("twins", 1)).stories == []
  })
}

// ## Through the page

test "news appears on an open screen when the last elder acknowledges it"
    with scenarios, test_tabs {
  play(() => {
    abena = organized()
    (yaw, akosua, efua) = (invited(abena, :yaw), invited(abena, :akosua), invited(abena, :efua))
    id = announce(yaw, [:akosua, :efua])

    // Kojo is in the audience twice, as a descendant and as another's husband.
    (kojo, host, elder) =
      (invited(abena, :kojo).open_tab("/"), yaw.open_tab("/news/{id}"), akosua.open_tab("/"))
    expect elder.texts(css(".story .name-tag small")) == ["your son"]
    elder.click("A girl!")
    expect elder.has_text(css(".acknowledge"), "once every named elder has acknowledged it")
    elder.click("I have heard this news")
    expect elder.is_visible("Medaase. Yaw Mensah can see that you've heard.")
    wait(5s)
    expect host.is_visible("1 of 2 acknowledged. The wider family can't see this yet.")
    expect host.texts(css(".elders .badge")) == ["Heard", "Waiting"]
    expect not elder.is_visible("Release to the family")
      and not host.is_visible("I have heard this news")
    expect kojo.is_visible("No news has reached you yet.")

    last_elder = efua.open_tab("/news/{id}")
    expect last_elder.has_text(css(".acknowledge"), "as soon as you acknowledge it")
    last_elder.click("I have heard this news")
    wait(5s)
    expect kojo.texts(css(".story h2")) == ["A girl!"]
    expect kojo.texts(css(".story .name-tag small")) == ["your mother's brother"]
    expect host.is_visible("All have heard, and it has gone out to the family.")
  })
}

test "an elder is told what their acknowledgment will do" with scenarios, test_tabs {
  play(() => {
    clients = Clients()
    id = announce(clients.of(:ama), [:kwame, :yaw, :efua])
    tab = clients.of(:kwame).open_tab("/news/{id}")
    for other in [Who.yaw, Who.efua] {
      expect guidance_on(tab)
        == ["The wider family will see it once every named elder has acknowledged it."]
      acknowledge(clients.of(other), id)
    }

    expect guidance_on(tab) == ["The wider family will see it as soon as you acknowledge it."]
    release(clients.of(:ama), id)
    expect guidance_on(tab)
      == ["It has since been released to the family, but you can still acknowledge it."]
    tab.click("I have heard this news")
    expect guidance_on(tab)
      == ["There's nothing left for you to acknowledge.", "Kwame Mensah has heard"]
  })
}

// The two-worlds tests call each query, but keep no screen open to follow changes.
test "an open screen is sent nothing at all while a post is held" with scenarios, test_tabs {
  play(() => {
    abena = organized()
    (kwame, tab) = (invited(abena, :kwame), invited(abena, :kojo).open_tab("/"))
    wait(5s)
    before = tab.received_text()
    id = announce(abena, [:kwame, :akosua])
    acknowledge(kwame, id)
    wait(5s)
    expect tab.received_text() == before

    release(abena, id)
    wait(5s)
    expect tab.received_text().contains(birth.headline)
  })
}

test "a host releases news, and readers aren't told who hadn't heard" with scenarios, test_tabs {
  play(() => {
    abena = organized()
    (ama, kwame) = (invited(abena, :ama), invited(abena, :kwame))
    id = announce(ama, [:akosua, :kwame, :yaa])
    acknowledge(kwame, id)
    host = ama.open_tab("/")
    expect host.texts(css(".stage")) == ["Held for 2 elders"]
    host.click("A girl!")
    expect host.is_visible("1 of 3 acknowledged. The wider family can't see this yet.")
    expect host.texts(css(".elders .badge")) == ["No account", "Heard", "No account"]
    host.click("Release to the family")
    host.click("Release it")

    reader = abena.open_tab("/news/{id}")
    expect reader.texts(css(".elders b")) == ["Kwame Mensah"] and not reader.is_visible("Take down")
    expect reader.texts(css(".audience")) == ["To: Akosua Mensah's descendants and their spouses"]
    host.click("Take down")
    host.click("Take it down")
    wait(5s)
    expect host.address() == "/" and not reader.is_visible("A girl!")
  })
}

test "older news is on the next page, and can be searched for" with scenarios, test_tabs {
  play(() => {
    abena = organized()
    for day in 1..=22 {
      _ = announce(abena, [], Words { ..birth, headline: "Day {day}" })
      wait(1m)
    }

    tab = abena.open_tab("/")
    expect tab.count(css(".story")) == 20
    tab.click("Older news")
    expect tab.texts(css(".story h2")) == ["Day 2", "Day 1"] and not tab.is_visible("Older news")
    tab.type("Search the news", "day 2")
    wait(2s)
    expect tab.texts(css(".story h2")) == ["Day 22", "Day 21", "Day 20", "Day 2"]
  })
}
