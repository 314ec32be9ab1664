import calls { Edit }
import test_tabs { css }
import server/scenarios { stored_rows, wait }
import ./helpers/mensahs { invited, organized, usual_four }
import ./helpers/samples { at_the_hall, birth, next_week, outdooring }
import ./helpers/screens { guests_for }
import ./helpers/steps {
  acknowledge, announce, announce_through, answer_for, change_spokesperson, confirm, edit_to,
  release, take_down,
}
import ./main { play }
import ./revising

test "news is marked new until it's opened, and only its host sees who has"
    with scenarios, test_tabs {
  play(() => {
    abena = organized()
    ama = invited(abena, :ama)
    id = announce(ama, [])
    reader = abena.open_tab("/")
    expect reader.is_visible("New") and not ama.open_tab("/").is_visible("New")
    reader.click("A girl!")
    reader.back()
    expect not reader.is_visible("New")

    host = ama.open_tab("/news/{id}")
    host.click("Opened by 1 of 10")
    expect host.texts(css(".roll .person-row:has(.success) b")) == ["Abena Mensah"]
    expect abena.send(Server.receipts.deliveries(id)) fails e and e.kind is :forbidden
  })
}

test "each guest is listed once, under their latest answer" with scenarios, test_tabs {
  play(() => {
    abena = organized()
    id = announce(abena, [], outdooring("2027-03-08"))
    invited(abena, :kwame).open_tab("/news/{id}").click("I'll be there")
    invited(abena, :efua).open_tab("/news/{id}").click("I'll be there")
    tab = abena.open_tab("/news/{id}")
    tab.click("I can't come")
    tab.click("I'll join from afar")
    expect tab.texts(css(".guests p"))
      == ["Coming (2): Kwame Mensah and Efua Owusu", "Joining from afar (1): Abena Mensah"]
  })
}

test "answers are asked for again if a gathering moves, and close when it begins" with scenarios {
  play(() => {
    (abena, monday, tuesday) = (organized(), outdooring("2027-03-08"), outdooring("2027-03-02"))
    id = announce(abena, [], monday)
    for_monday = Server.receipts.answer(id, Seen.of(monday.gathers_at()), :coming)
    abena.send(for_monday)
    reworded = Words { ..monday, message: "Wear white." }
    _ = abena.send(Server.revising.reword(id, Seen.of(false), Edit.of(monday, reworded)))
    expect abena.send(Server.receipts.guest_list(id)).my_answer == :coming

    _ = abena.send(Server.revising.reword(id, Seen.of(false), Edit.of(reworded, tuesday)))
    expect abena.send(Server.receipts.guest_list(id)).guests == []
    expect abena.send(for_monday) fails e and e.code == "changed_elsewhere"

    wait(21h)
    expect not abena.send(Server.receipts.guest_list(id)).is_open
    expect abena.send(Server.receipts.answer(id, Seen.of(tuesday.gathers_at()), :coming)) fails e
      and e.message == "That gathering has already begun."
  })
}

test "news with no gathering takes no answers" with scenarios {
  play(() => {
    (abena, no_start) = (organized(), Seen.of(birth.gathers_at()))
    expect abena.send(Server.receipts.answer(announce(abena, []), no_start, :coming)) fails e
      and e.message == "This news has no gathering."
  })
}

// ## Answering for an elder

const akosua_is_coming = "Coming (1): Akosua Mensah (through Abena Mensah)"
const nobody = "Nobody has answered."

test "a spokesperson answers for an elder who has heard, until the elder answers"
    with scenarios, test_tabs {
  set_time_limit(2m)
  play(() => {
    (abena, ama, kwame, kojo) = usual_four()
    id = announce_through(ama, words: next_week())
    tab = abena.open_tab("/news/{id}")
    expect not tab.is_visible("Akosua Mensah: Coming")
    expect answer_for(abena, id) fails e and e.message.contains("once they've heard")
    tab.click("I have told Akosua Mensah")
    tab.click("Akosua Mensah: Can't come")
    tab.click("Akosua Mensah: Coming")
    tab.click("I'll join from afar")
    expect tab.texts(css(".guests [aria-pressed=true]")) == ["I'll join from afar", "Coming"]
    acknowledge(kwame, id, next_week())
    expect answer_for(ama, id) fails e and e.kind is :forbidden

    edit_to(ama, id, at_the_hall(next_week()))
    abena_is_afar = "Joining from afar (1): Abena Mensah"
    expect guests_for(kojo, id) == [akosua_is_coming, abena_is_afar]
    opened = ama.send(Server.receipts.deliveries(id)).filter(it => it.is_opened)
    expect opened.map(it => it.addressee.relative.name) == ["Kojo Owusu", "Abena Mensah"]

    invited(abena, :akosua).open_tab("/news/{id}").click("I can't come")
    expect answer_for(abena, id) fails e and e.message.contains("answered for themselves")
    expect guests_for(kojo, id) == [abena_is_afar, "Can't come (1): Akosua Mensah"]
    wait(2s)
    expect not tab.is_visible("Akosua Mensah: Coming")

    edit_to(ama, id, outdooring("2027-03-09"))
    expect guests_for(kojo, id) == [nobody]
    expect answer_for(abena, id) fails e and e.code == "changed_elsewhere"
  })
}

test "a dropped spokesperson's answer is shown only if they can see the post"
    with scenarios, test_tabs {
  play(() => {
    (abena, ama, _, _) = usual_four()
    yaa = invited(abena, :yaa)
    id = announce_through(ama, [(:akosua, :abena), (:kwame, :yaa)], words: next_week())
    for client in [abena, yaa] {
      client.send(Server.receipts.answer(id, Seen.of(next_week().gathers_at()), :coming))
    }

    expect guests_for(ama, id) == ["Coming (2): Abena Mensah and Yaa Owusu"]
    change_spokesperson(ama, id, :abena, none)
    change_spokesperson(ama, id, :yaa, none, elder: :kwame)
    expect guests_for(ama, id) == [nobody]
    release(ama, id, next_week())
    expect guests_for(ama, id) == ["Coming (1): Abena Mensah"]
  })
}

test "an answer that outlasts a held edit tells the family of no unheard elder or old spokesperson"
    with scenarios, test_tabs {
  play(() => {
    (abena, ama, _, kojo) = usual_four()
    (id, moved) = (announce_through(ama, words: next_week()), at_the_hall(next_week()))
    confirm(abena, id, words: next_week())
    answer_for(abena, id)
    edit_to(ama, id, moved)
    expect guests_for(ama, id) == [akosua_is_coming]

    is_replaced = each(true, false)
    if is_replaced { change_spokesperson(ama, id, :abena, :ama) }
    release(ama, id, moved)
    expect guests_for(kojo, id) == [nobody]
    confirm(if is_replaced { ama } else { abena }, id, words: moved)
    expect guests_for(kojo, id) == [if is_replaced { nobody } else { akosua_is_coming }]

    take_down(ama, id, moved)
    expect stored_rows("relayed").is_empty()
  })
}
