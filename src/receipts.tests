import calls { Edit }
import test_tabs { css }
import server/scenarios { wait }
import ./gathering { outdooring }
import ./hosting { announce }
import ./main { play }
import ./mensahs { invited, organized }
import ./post { Words }
import ./revising

test "news is marked new until it's opened, and only its host sees who has"
    with scenarios, test_tabs {
  play(() => {
    abena = organized()
    ama = invited(abena, :ama)
    id = announce(ama, [])
    reader = abena.open_tab("/")
    expect reader.is_visible("New") and not ama.open_tab("/").is_visible("New")
    reader.click("A girl!")
    reader.back()
    expect not reader.is_visible("New")

    host = ama.open_tab("/news/{id}")
    host.click("Opened by 1 of 10")
    expect host.texts(css(".roll .person-row:has(.success) b")) == ["Abena Mensah"]
    expect abena.send(Server.receipts.deliveries(id)) fails e and e.kind is :forbidden
  })
}

test "each guest is listed once, under their latest answer" with scenarios, test_tabs {
  play(() => {
    abena = organized()
    id = announce(abena, [], outdooring("2027-03-08"))
    invited(abena, :kwame).open_tab("/news/{id}").click("I'll be there")
    invited(abena, :efua).open_tab("/news/{id}").click("I'll be there")
    tab = abena.open_tab("/news/{id}")
    tab.click("I can't come")
    tab.click("I'll join from afar")
    expect tab.texts(css(".guests p"))
      == ["Coming (2): Kwame Mensah and Efua Owusu", "Joining from afar (1): Abena Mensah"]
  })
}

test "answers are asked for again if a gathering moves, and close when it begins" with scenarios {
  play(() => {
    (abena, monday, tuesday) = (organized(), outdooring("2027-03-08"), outdooring("2027-03-02"))
    id = announce(abena, [], monday)
    for_monday = Server.receipts.answer(id, Seen.of(monday.gathers_at()), :coming)
    abena.send(for_monday)
    reworded = Words { ..monday, message: "Wear white." }
    _ = abena.send(Server.revising.reword(id, Seen.of(false), Edit.of(monday, reworded)))
    expect abena.send(Server.receipts.guest_list(id)).my_answer == :coming

    _ = abena.send(Server.revising.reword(id, Seen.of(false), Edit.of(reworded, tuesday)))
    expect abena.send(Server.receipts.guest_list(id)).guests == []
    expect abena.send(for_monday) fails e and e.code == "changed_elsewhere"

    wait(21h)
    expect not abena.send(Server.receipts.guest_list(id)).is_open
    expect abena.send(Server.receipts.answer(id, Seen.of(tuesday.gathers_at()), :coming)) fails e
      and e.message == "That gathering has already begun."
  })
}

test "news with no gathering takes no answers" with scenarios {
  play(() => {
    (abena, no_start) = (organized(), Seen.of(hosting.birth.gathers_at()))
    expect abena.send(Server.receipts.answer(announce(abena, []), no_start, :coming)) fails e
      and e.message == "This news has no gathering."
  })
}
