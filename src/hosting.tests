import calls { Edit }
import json
import test_tabs { BrowserTab, css }
import server/scenarios { kill, start, stored_rows, wait }
import ./helpers/mensahs { invited, organized, remove_from_tree, Who }
import ./helpers/samples { birth }
import ./helpers/screens { drafted, drafted_to, name_elder, name_spokesperson }
import ./helpers/steps { address, announce, headlines, take_down }
import ./main { play }
import ./news
import ./receipts
import ./recording
import ./replies
import ./revising

test "only the host releases a post or takes it down" with scenarios {
  play(() => {
    abena = organized()
    (ama, kwame) = (invited(abena, :ama), invited(abena, :kwame))
    id = announce(ama, [:kwame, :akosua])
    (releasing, taking_down) =
      (Server.hosting.release(id, Seen.of(birth)), Server.hosting.take_down(id, Seen.of(birth)))
    for call in [copy releasing, copy taking_down] {
      expect kwame.send(call) fails e and e.message == "Only the host of this news can do that."
      expect abena.send(call) fails e and e.kind is :not_found
    }

    ama.send(releasing)
    expect headlines(abena) == ["A girl!"]
    expect kwame.send(Server.news.one(id)).was_released
    expect not abena.send(Server.news.one(id)).was_released
    ama.send(taking_down)
    expect headlines(abena) == [] and headlines(kwame) == [] and headlines(ama) == []
  })
}

test "a stale screen can't release or take down words that it didn't show" with scenarios {
  play(() => {
    abena = organized()
    (kojo, id) = (invited(abena, :kojo), announce(abena, [:kwame]))
    twins = Words { ..birth, headline: "Twins!" }
    _ = abena.send(Server.revising.reword(id, Seen.of(true), Edit.of(birth, twins)))
    for call in [
      Server.hosting.release(id, Seen.of(birth)),
      Server.hosting.take_down(id, Seen.of(birth)),
    ] {
      expect abena.send(call) fails e and e.code == "changed_elsewhere"
    }

    expect headlines(abena) == ["Twins!"] and headlines(kojo) == []
  })
}

test "taking a post down deletes its replies and receipts, and no other's" with scenarios {
  play(() => {
    abena = organized()
    (kept, mistake) = (announce(abena, []), announce(abena, []))
    for id in [copy kept, copy mistake] {
      abena.send(Server.replies.add(id, false, "Ayekoo!"))
      abena.send(Server.receipts.mark_opened(id))
    }

    take_down(abena, mistake)
    for name in ["posts", "replies", "receipts"] {
      expect stored_rows(name).map(row => row.key.contains(kept)) == [true]
    }
  })
}

test "a post needs readers, and elders who could acknowledge it" with scenarios {
  play(() => {
    abena = organized()
    expect announce(abena, [:abena]) fails e and e.message.contains("your own news")
    expect announce(abena, [:kwabena]) fails e
      and e.message.contains("Kwabena Mensah can no longer")
    only_me = Address { groups: [:around(:alone, Who.abena.id())], previewed: [], elders: [] }
    expect abena.send(Server.hosting.publish(only_me, birth)) fails e
      and e.message.contains("besides you")
  })
}

// This is written out as JSON, since the page's types can't hold too much.
const post_to_kojo = `
  {
    "address": {"groups": [{"around": ["alone", 9]}], "previewed": [9], "elders": []},
    "words": {
      "headline": ?,
      "message": ?,
      "gathering": {"venue": ?, "day": "2027-03-08", "time": "05:30"}
    }
  }
  `

test "a post's words are limited in letters, and its groups in number" with scenarios {
  play(() => {
    ama = invited(organized(), :ama)
    for (headline, message, venue, status) in [
      (120, 5_000, 200, 200), (121, 5_000, 200, 400), (120, 5_001, 200, 400),
      (120, 5_000, 201, 400),
    ] {
      body = json.fill(post_to_kojo, "ɛ".repeat(headline), "ɛ".repeat(message), "ɛ".repeat(venue))
      expect ama.post("/_calls/hosting/publish", body).status() == status
    }

    for count in [50, 51] {
      groups = List.filled(count, `"everyone"`).join(",")
      reply = ama.post("/_calls/hosting/preview", "\{\"groups\": [{groups}], \"elders\": []}")
      expect reply.status() == if count == 50 { 200 } else { 400 }
      expect reply.contains("Choose at most 50 groups.") == (count == 51)
    }
  })
}

test "a post doesn't go to someone who wasn't in the host's preview" with scenarios {
  play(() => {
    abena = organized()
    earlier = address(abena, [])
    abena.send(Server.recording.tie(Who.yaw.id(), :spouse, Who.yaa.id()))
    expect abena.send(Server.hosting.publish(earlier, birth)) fails e
      and e.message.contains("have just changed")
  })
}

test "a post is saved once, and stays held, through a crash" with scenarios {
  play(() => {
    abena = organized()
    ama = invited(abena, :ama)
    posting = Server.hosting.publish(address(ama, [:akosua]), birth)
    same_call = ama.with_header("idempotency-key", "the-birth")
    _ = simulate(() => same_call.post_call(posting))
    _ = same_call.send(posting)
    kill()
    start([])
    expect headlines(ama) == ["A girl!"] and headlines(abena) == []
  })
}

test "removing an elder from the tree doesn't send out what was held for them" with scenarios {
  play(() => {
    abena = organized()
    ama = invited(abena, :ama)
    id = announce(ama, [:yaa])
    remove_from_tree(abena, :yaa)
    expect headlines(abena) == []
    expect ama.send(Server.news.one(id)).elders[0].addressee.relative.name == "A former relative"
  })
}

// ## Through the page

test "a host sees who will hear first and who next, each once" with scenarios, test_tabs {
  set_time_limit(2m)
  play(() => {
    abena = organized()
    (tab, kojo) = (drafted(invited(abena, :ama)), invited(abena, :kojo))
    tab.click("Add another group")
    tab.type("Group 2", "Household (with spouse and children)")
    tab.type("Person for group 2", "Kwame")
    tab.press("enter")
    tab.type("Elders", "Kwame")
    tab.click(css("[role=option]"))
    expect tab.texts(css("aside h3")) == ["First, 1 elder", "Then, 5 relatives"]
    expect tab.texts(css(".first b")) == ["Kwame Mensah"]
    expect tab.texts(css(".later b"))
      == ["Adwoa Mensah", "Kojo Owusu", "Esi Mensah", "Daniel Boateng", "Baby Boateng"]
    tab.click("Remove group 1")
    expect tab.value("Person for group 1") == "Kwame Mensah"
    expect tab.texts(css(".later b")) == ["Adwoa Mensah", "Esi Mensah"]
    tab.click("Add another group")
    tab.type("Group 2", "The whole family")
    tab.click("Send to the elders first")
    expect tab.texts(css(".audience")) == ["To: Kwame Mensah's household · The whole family"]
    expect tab.is_visible("0 of 1 acknowledged. The wider family can't see this yet.")
    expect headlines(kojo) == []
  })
}

test "a host names spokespeople, and sees each once among those who hear first"
    with scenarios, test_tabs {
  set_time_limit(2m)
  play(() => {
    abena = organized()
    (tab, _) = (drafted_to(invited(abena, :ama), :akosua), invited(abena, :kwame))
    for elder in [Who.akosua, Who.kwame, Who.yaw, Who.efua] { name_elder(tab, elder) }
    name_spokesperson(tab, :akosua, :abena)
    name_spokesperson(tab, :yaw, :abena)
    name_spokesperson(tab, :efua, :kwame)
    wait(2s)
    tab.reload()
    expect tab.texts(css("aside h3")) == ["First, 4 elders and 1 spokesperson", "Then, 6 relatives"]
    expect tab.texts(css(".first b"))
      == ["Akosua Mensah", "Kwame Mensah", "Yaw Mensah", "Efua Owusu", "Abena Mensah"]
    expect tab.value("Spokesperson for Efua Owusu") == "Kwame Mensah"

    // An elder who is taken off takes their spokesperson with them.
    tab.click("Remove: Yaw Mensah")
    tab.click("Send to the elders first")
    expect tab.texts(css(".elders .badge"))
      == ["Waiting for Abena Mensah", "Waiting", "Waiting for Kwame Mensah"]
  })
}

test "news isn't sent while a spokesperson's field has nobody who could be one"
    with scenarios, test_tabs {
  set_time_limit(2m)
  play(() => {
    ama = invited(organized(), :ama)
    tab = drafted(ama)
    name_elder(tab, :abena)
    tab.click("Name a spokesperson for Abena Mensah")
    tab.type(
      "Spokesperson for Abena Mensah",
      each("", "Abena Mensah", "Baby Boateng", "Kwabena Mensah"),
    )
    tab.press("tab")
    tab.click("Send to the elders first")
    expect headlines(ama) == []
  })
}

test "news isn't sent past an elder whose name was typed but not picked" with scenarios, test_tabs {
  play(() => {
    abena = organized()
    tab = drafted(abena)
    tab.type("Elders", "Akosua")
    tab.click("Send to the audience now")
    expect tab.is_visible("Pick “Akosua” from the list of elders, or clear that field.")
    expect headlines(abena) == []
  })
}

test "news is posted once, whatever the network does" with scenarios, test_tabs {
  set_time_limit(2m)
  play(() => {
    abena = organized()
    tab = drafted(abena)
    tab.set_network(each(:lost_request(1), :lost_reply(1), :repeat(5s)))
    tab.click("Send to the audience now")
    wait(45s)
    expect headlines(abena) == ["A girl!"] and tab.texts(css("h1")) == ["A girl!"]
  })
}

test "a reload doesn't bring back a draft without its elders" with scenarios, test_tabs {
  play(() => {
    tab = drafted(organized())
    tab.type("Elders", "Akosua")
    tab.click(css("[role=option]"))
    wait(2s)
    tab.reload()
    expect tab.value("Headline") == "A girl!" and tab.texts(css(".first b")) == ["Akosua Mensah"]
  })
}

test "Enter in a field doesn't send news before its elders are named" with scenarios, test_tabs {
  play(() => {
    abena = organized()
    drafted(abena).press_in(each("Headline", "Person for group 1", "Elders"), "enter")
    expect headlines(abena) == []
  })
}

// ## The person whose descendants it's for

fn warnings(tab: BrowserTab) -> List<Text> { tab.texts(css(".left-out p")) }

test "a host is told that the grandmother won't get her descendants' news, and can add her"
    with scenarios, test_tabs {
  set_time_limit(2m)
  play(() => {
    abena = organized()
    (tab, akosua) = (drafted_to(invited(abena, :ama), :akosua), invited(abena, :akosua))
    expect tab.texts(css("aside h3")) == ["At once, 10 relatives"]
    expect warnings(tab) == ["Akosua Mensah won't get this."]

    is_added = each(true, false)
    if is_added {
      tab.click("Add Akosua Mensah")
      expect tab.texts(css("aside h3")) == ["At once, 11 relatives"] and warnings(tab) == []
      expect tab.value("Group 2") == "alone" and tab.value("Person for group 2") == "Akosua Mensah"
    }

    tab.click("Send to the audience now")
    expect headlines(abena) == ["A girl!"]
    expect headlines(akosua) == if is_added { ["A girl!"] } else { [] }
  })
}

test "someone who heads two groups is named once" with scenarios {
  play(() => {
    (akosua, efua) = (Who.akosua.id(), Who.efua.id())
    groups: Groups = [
      :around(:descendants, akosua),
      :around(:descendants_and_spouses, akosua),
      :around(:descendants, efua),
    ]

    // Efua is in the audience already, as Akosua's daughter.
    expect organized().send(Server.hosting.preview(groups, [])).left_out.map(it => it.id)
      == [akosua]
  })
}

test "nothing is said of a spokesperson, who gets the news anyway" with scenarios {
  play(() => {
    groups: Groups = [:around(:descendants, Who.efua.id())]
    previewing = Server.hosting.preview(groups, [Who.akosua.id()], [Who.efua.id()])
    expect organized().send(previewing).left_out == []
  })
}

test "nothing is said of an elder, the host or someone who has passed on"
    with scenarios, test_tabs {
  play(() => {
    named = each(Who.akosua, Who.ama, Who.kwabena)
    tab = drafted_to(invited(organized(), :ama), named)
    if named is :akosua { name_elder(tab, :akosua) }
    expect tab.count(css(".later b")) > 0 and warnings(tab) == []
  })
}
