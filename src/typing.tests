// The page puts back what someone had typed when they return to a screen. However they left it, and
// whatever became of the post meanwhile, what they meant for the elders must not then be one press
// away from the whole family.
import test_tabs { BrowserTab, css }
import server/scenarios { TestClient, wait }
import ./helpers/mensahs { invited, organized, usual_four }
import ./helpers/samples { birth }
import ./helpers/screens { drafted }
import ./helpers/steps {
  acknowledge, announce, announce_through, change_spokesperson, headlines, release, take_down,
}
import ./main { play }
import ./replies

type Absence = staying | reloading | going_back | following_a_link | closing_the_tab

const secret = "Not for everyone"

// Takes them away from their screen while `meanwhile` happens, and returns the tab that has it
// then. What they had typed has to be there, at least to copy.
fn interrupt(
  who: TestClient,
  take tab: BrowserTab,
  absence: Absence,
  meanwhile: fn(),
) -> BrowserTab {
  address = tab.address()
  wait(3s)
  match absence {
    :staying | :reloading => {}
    :going_back | :following_a_link => tab.click("Family")
    :closing_the_tab => tab.close()
  }

  meanwhile()
  wait(3s)
  match absence {
    :staying => {}
    :reloading => tab.reload()
    :going_back => tab.back()
    :following_a_link => tab.visit(address)
    :closing_the_tab => tab = who.open_tab(address)
  }

  wait(3s)
  if tab.is_visible("Continue here") { tab.click("Continue here") }
  expect tab.screen().contains(secret)
  tab
}

const private_box = "Only for the host and the elders"

type GoesOut = before_opening | before_typing | while_away

test "a private reply stays private" with scenarios, test_tabs {
  (absence, goes_out, is_second) = (each(Absence.all), each(GoesOut.all), each(false, true))
  play(() => {
    abena = organized()
    (kwame, kojo, id) = (invited(abena, :kwame), invited(abena, :kojo), announce(abena, [:kwame]))
    if goes_out is :before_opening { release(abena, id) }
    var tab = kwame.open_tab("/news/{id}")
    if goes_out is :before_typing { release(abena, id) }
    wait(3s)
    if not tab.is_checked(private_box) { tab.click(private_box) }
    if is_second {
      tab.type("Your reply", "Ayekoo!")
      tab.click("Reply")
      wait(3s)
    }

    tab.type("Your reply", secret)
    tab = interrupt(kwame, tab, absence, () => release(abena, id))
    tab.click("Reply")
    expect kojo.send(Server.replies.list(id, none)).newest == []
    expect abena.send(Server.replies.list(id, none)).newest.last()?.text == secret
  })
}

test "a dropped spokesperson's private reply isn't sent to the family until they say so"
    with scenarios, test_tabs {
  absence = each(Absence.all)
  play(() => {
    (abena, ama, _, kojo) = usual_four()
    id = announce_through(ama)
    var tab = abena.open_tab("/news/{id}")
    tab.type("Your reply", secret)
    tab = interrupt(abena, tab, absence, () => {
      change_spokesperson(ama, id, :abena, none)
      release(ama, id)
    })

    tab.click("Reply")
    expect ama.send(Server.replies.list(id, none)).newest == []
    tab.click(private_box)
    tab.click("Reply")
    expect kojo.send(Server.replies.list(id, none)).newest.last()?.text == secret
  })
}

test "an edit for the elders to hear doesn't go straight out" with scenarios, test_tabs {
  absence = each(Absence.all)
  play(() => {
    abena = organized()
    (kwame, kojo, id) = (invited(abena, :kwame), invited(abena, :kojo), announce(abena, [:kwame]))
    var tab = abena.open_tab("/news/{id}/edit")
    tab.type("Headline", secret)
    tab = interrupt(abena, tab, absence, () => acknowledge(kwame, id))
    tab.click("Save")
    expect headlines(kojo) == [birth.headline]
  })
}

test "news doesn't go past an elder whose name was entered" with scenarios, test_tabs {
  set_time_limit(2m)
  (absence, is_picked) = (each(Absence.all), each(true, false))
  play(() => {
    abena = organized()
    kojo = invited(abena, :kojo)
    var tab = abena.open_tab("/share")
    tab.type("Headline", secret)
    tab.type("Message", birth.message)
    tab.type("Group 1", "The whole family")
    tab.type("Elders", "Akosua")
    if is_picked { tab.click(css("[role=option]")) }
    tab = interrupt(abena, tab, absence, () => {})
    tab.click(css("aside .primary"))
    expect headlines(kojo) == []
    expect headlines(abena) == if is_picked { [secret] } else { [] }
  })
}

test "a host can give up on an elder whose name a reload took out of its field"
    with scenarios, test_tabs {
  set_time_limit(2m)
  play(() => {
    abena = organized()
    tab = drafted(abena)
    tab.type("Elders", "Akosua")
    wait(3s)
    tab.reload()
    expect tab.is_visible("You had typed “Akosua” here, but hadn't picked anyone.")
    tab.click("Clear it")
    tab.click("Send to the audience now")
    expect headlines(abena) == [birth.headline]
  })
}

test "an elder's name that outlasts a discarded draft still stops the news"
    with scenarios, test_tabs {
  set_time_limit(2m)
  play(() => {
    abena = organized()
    tab = drafted(abena)
    wait(3s)
    tab.reload()
    tab.type("Elders", "Akosua")
    tab.press("escape")
    tab.click("Discard")
    tab.click("Discard them all")
    tab.type("Headline", secret)
    tab.type("Message", birth.message)
    tab.type("Group 1", "The whole family")
    tab.click("Send to the audience now")
    expect tab.is_visible("Pick “Akosua” from the list of elders, or clear that field.")
    expect headlines(abena) == []
  })
}

test "a reply can still be copied if its post is taken down" with scenarios, test_tabs {
  play(() => {
    abena = organized()
    (kojo, id) = (invited(abena, :kojo), announce(abena, []))
    tab = kojo.open_tab("/news/{id}")
    tab.type("Your reply", secret)
    _ = interrupt(kojo, tab, each(:staying, :reloading), () => take_down(abena, id))
  })
}
