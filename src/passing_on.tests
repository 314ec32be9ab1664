// An elder passes on while a post is under way. Ama hosts, to Akosua's descendants and their
// spouses, and the elders are Akosua and Kwame.
import calls { Seen }
import test_tabs { css }
import server/scenarios { checkpoint, set_peer, wait }
import ./helpers/mailboxes { mail_to, mail_to_each, quiet_moment }
import ./helpers/mensahs {
  Clients, invited, put_record_right, record_passing, remove_from_tree, usual_four, Who,
}
import ./helpers/samples { birth, next_week, outdooring }
import ./helpers/screens { drafted_to, elder_badges, guests_for, name_elder }
import ./helpers/steps {
  acknowledge, announce_through, answer_for, change_spokesperson, confirm, edit_to, headlines,
}
import ./main { play }
import ./post { Words }
import ./receipts

test "nobody speaks for a late elder, or as one, until the record is put right"
    with scenarios, test_tabs {
  play(() => {
    (abena, ama, kwame, kojo) = usual_four()
    (id, start) = (announce_through(ama, words: next_week()), Seen.of(next_week().gathers_at()))
    confirm(abena, id, words: next_week())
    answer_for(abena, id)
    kwame.send(Server.receipts.answer(id, start, :coming))
    for elder in [Who.akosua, Who.kwame] { record_passing(abena, elder) }

    (tab, host, late) =
      (abena.open_tab("/news/{id}"), ama.open_tab("/news/{id}"), kwame.open_tab("/news/{id}"))
    expect elder_badges(ama, id) == ["Heard through Abena Mensah", "Waiting"]
    expect tab.texts(css(".guests p")) == ["Nobody has answered."]
    expect not tab.is_visible("Will Akosua Mensah be there?")
    expect answer_for(abena, id) fails e and e.message == "Akosua Mensah has passed on."
    expect not host.is_visible("Name a spokesperson for Kwame Mensah")
    expect host.is_visible("Kwame Mensah can no longer be told.")
    expect change_spokesperson(ama, id, none, :kojo, elder: :kwame) fails e
      and e.message == "Kwame Mensah can no longer be told."
    expect not late.is_visible("I have heard this news")
    expect acknowledge(kwame, id, next_week()) fails e and e.kind is :invalid
    expect headlines(kojo) == []

    for elder in [Who.akosua, Who.kwame] { put_record_right(abena, elder) }
    wait(5s)
    expect tab.is_visible("Will Akosua Mensah be there?")
    expect tab.texts(css(".guests p"))
      == ["Coming (2): Akosua Mensah (through Abena Mensah) and Kwame Mensah"]
    expect host.is_visible("Name a spokesperson for Kwame Mensah")
    late.click("I have heard this news")
    expect headlines(kojo) == [next_week().headline]
  })
}

test "a late relative's account confirms for nobody, and the host is told"
    with scenarios, test_tabs {
  play(() => {
    (abena, ama, kwame, _) = usual_four()
    id = announce_through(ama, [(:akosua, :kwame)])
    record_passing(abena, :kwame)
    expect confirm(kwame, id) fails e and e.kind is :invalid
    expect kwame.open_tab("/").texts(css(".stage")) == ["Held for 2 elders"]
    expect kwame.open_tab("/news/{id}").count(css(".acknowledge")) == 0
    expect ama.open_tab("/news/{id}").texts(css(".elders .danger"))
      == ["Kwame Mensah has passed on.", "Kwame Mensah can no longer be told."]

    put_record_right(abena, :kwame)
    confirm(kwame, id)
  })
}

test "a late elder's spokesperson can be dropped, but not replaced" with scenarios, test_tabs {
  play(() => {
    (abena, ama, _, _) = usual_four()
    id = announce_through(ama)
    record_passing(abena, :akosua)
    expect change_spokesperson(ama, id, :abena, :kojo) fails e and e.kind is :invalid
    host = ama.open_tab("/news/{id}")
    expect not host.is_visible("Replace spokesperson for Akosua Mensah")
    host.click("Drop spokesperson for Akosua Mensah")
    expect headlines(abena) == []
  })
}

test "a draft offers no spokesperson for an elder who has passed on since"
    with scenarios, test_tabs {
  play(() => {
    (abena, ama, _, _) = usual_four()
    tab = drafted_to(ama, :akosua)
    name_elder(tab, :akosua)
    expect tab.count(css("button", showing: "Name a spokesperson")) == 1
    record_passing(abena, :akosua)
    wait(5s)
    expect not tab.screen().contains("Name a spokesperson")
  })
}

test "a late spokesperson's account still answers for a living elder" with scenarios, test_tabs {
  play(() => {
    (abena, ama, _, kojo) = usual_four()
    id = announce_through(ama, [(:akosua, :kojo)], words: next_week())
    confirm(kojo, id, words: next_week())
    record_passing(abena, :kojo)
    answer_for(kojo, id)
    expect guests_for(ama, id) == ["Coming (1): Akosua Mensah (through Kojo Owusu)"]
  })
}

test "an elder's passing is the reason that's given, before any other" with scenarios {
  play(() => {
    (abena, ama, _, _) = usual_four()
    id = announce_through(ama, [(:kwame, :abena)], words: next_week())
    for who in [Who.kwame, Who.kojo] { record_passing(abena, who) }
    expect answer_for(abena, id, :kwame) fails e and e.message == "Kwame Mensah has passed on."
    expect change_spokesperson(ama, id, :abena, :kojo, elder: :kwame) fails e
      and e.message == "Kwame Mensah can no longer be told."
  })
}

test "an elder who is removed from the tree can't be told, but is still answered for"
    with scenarios, test_tabs {
  play(() => {
    clients = Clients()
    (abena, ama) = (clients.of(:abena), clients.of(:ama))
    id = announce_through(ama, elders: [:akosua, :yaw], words: next_week())
    confirm(abena, id, words: next_week())
    answer_for(abena, id)
    remove_from_tree(abena, :akosua)
    expect guests_for(ama, id) == ["Coming (1): A former relative (through Abena Mensah)"]
    answer_for(abena, id, choice: :not_coming)
    expect guests_for(ama, id) == ["Can't come (1): A former relative (through Abena Mensah)"]

    (since, edited) = (quiet_moment(), Words { ..next_week(), message: "Wear white." })
    edit_to(ama, id, edited)
    expect mail_to_each(since, Who.all).all(mail => mail.is_empty())
    why = "A former relative can no longer be told."
    expect confirm(abena, id, words: edited) fails e and e.message == why
    expect change_spokesperson(ama, id, :abena, :yaa) fails e and e.message == why
  })
}

// ## Mail

type Rewording = message | date | call_off

test "no edit has a spokesperson asked to tell a late elder" with scenarios {
  (rewording, had_heard) = (each(Rewording.all), each(true, false))
  play(() => {
    (abena, ama, _, _) = usual_four()
    id = announce_through(ama, words: next_week())
    if had_heard { confirm(abena, id, words: next_week()) }
    wait(1m)
    record_passing(abena, :akosua)

    since = checkpoint()
    edit_to(ama, id, match rewording {
      :message => Words { ..next_week(), message: "Wear white." }
      :date => outdooring("2027-03-09")
      :call_off => birth
    })

    wait(15m)
    expect mail_to(since, :abena) == match rewording {
      :message => []
      :date => [:news]
      :call_off => [:call_off]
    }
  })
}

test "a request that's waiting when its elder passes on goes as plain news" with scenarios {
  play(() => {
    (abena, ama, kwame, kojo) = usual_four()
    (_, since) = (invited(abena, :yaa), checkpoint())
    set_peer("smtp", :down)
    pairs: List<(Who, Who)> = [
      (:akosua, :abena), (:efua, :kwame), (:yaw, :yaa), (:kofi, :yaa), (:esi, :kojo),
      (:adwoa, :kojo),
    ]
    id = announce_through(ama, pairs, pairs.map(pair => pair.0) + [Who.kwame])
    confirm(kojo, id, :adwoa)
    has_kwame_heard = each(false, true)
    if has_kwame_heard { acknowledge(kwame, id) }
    for elder in [Who.akosua, Who.efua, Who.yaw, Who.esi] { record_passing(abena, elder) }
    set_peer("smtp", :ok)
    wait(15m)
    expect mail_to(since, :abena) == [:news]
    expect mail_to(since, :kwame) == if has_kwame_heard { [:news] } else { [:hear_first] }
    expect mail_to(since, :yaa) == [:carry]
    expect mail_to(since, :kojo) == [:news]
  })
}
