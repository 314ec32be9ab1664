// A host is never left waiting for someone who can't answer.
import test_tabs { BrowserTab, css }
import server/scenarios { TestClient, anonymous, checkpoint, wait }
import ./account { mailed_code }
import ./hosting { drafted_to }
import ./main { play }
import ./membership
import ./mensahs { invited, organized, Who }
import ./reset

const advice = "Tell them yourself, and then release it."

fn account_id(organizer: TestClient, who: Who) -> Text {
  organizer.send(Server.membership.list()).first_where(it => it.place == who.id())?.id else never
}

// The badge beside their name in one part of the screen, or "".
fn mark(tab: BrowserTab, part: Literal, who: Who) -> Text {
  tab.texts(css("{part} .person-row:has([href='/family/{who.id()}']) .badge")).join(", ")
}

test "a host is told which elders can't sign in, and the other elders aren't"
    with scenarios, test_tabs {
  play(() => {
    abena = organized()
    (ama, kwame, _) = (invited(abena, :ama), invited(abena, :kwame), invited(abena, :yaw))
    since = checkpoint()
    abena.send(Server.membership.invite(Who.efua.id(), "efua@example.com"))
    abena.send(Server.membership.set_disabled(account_id(abena, :yaw), true))

    elders: List<Who> = [:kwame, :efua, :yaw, :akosua]
    host = drafted_to(ama, :akosua, elders)
    expect elders.map(who => mark(host, ".first", who))
      == ["", "Can't sign in", "Can't sign in", "No account"]
    expect host.has_text(css(".first"), advice)
    host.click("Send to the elders first")
    expect host.texts(css(".elders .badge"))
      == ["Waiting", "Can't sign in", "Can't sign in", "No account"]
    expect kwame.open_tab(host.address()).texts(css(".elders .badge"))
      == ["Waiting", "Waiting", "Waiting", "No account"]

    anonymous().send(Server.reset.set_password(mailed_code("efua", since), "a-password"))
    wait(5s)
    expect host.texts(css(".elders .badge"))
      == ["Waiting", "Waiting", "Can't sign in", "No account"]
  })
}
