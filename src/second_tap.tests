// A second tap on one spot never speaks for another elder. These need layout, so run in Chromium.
import test_tabs { BrowserTab, css }
import server/scenarios { TestClient, checkpoint, wait }
import ./main { play }
import ./mensahs { Who }
import ./news { headlines }
import ./notices { mailbox }
import ./spokespeople { announce_through, usual_four }

// A point of the window, which stays where it is when the page moves under it.
data Spot { x: F64, y: F64 }

fn tap_at(tab: BrowserTab, spot: Spot) {
  page = tab.bounding_box(css("html"))
  tab.finger_down(css("html"), spot.x - page.x, spot.y - page.y)
  tab.finger_up()
}

// Taps a button, and says where. `depth` is how far down it, from 0 to 1.
fn tap_on(tab: BrowserTab, button: Str, depth: F64 = 0.5) -> Spot {
  tab.hover(button)  // which scrolls to it
  box = tab.bounding_box(button)
  spot = Spot { x: box.x + 40.0, y: box.y + box.height * depth }
  tap_at(tab, spot)
  spot
}

fn open_at_width(reader: TestClient, id: Text, width: Int) -> BrowserTab {
  tab = reader.open_tab("/news/{id}")
  tab.resize(width, 800)
  tab
}

fn have_heard(host: TestClient, id: Text) -> List<Who> {
  wait(2s)
  heard = host.send(Server.news.one(id)).elders.filter(elder => elder.hearing != :not_yet)
  Who.all.filter(who => heard.any(elder => elder.addressee.relative.id == who.id()))
}

test "a spokesperson's second tap doesn't confirm her other elder" with scenarios, test_tabs {
  set_time_limit(5m)
  (width, gap) = (each(390, 1280), each(600ms, 1100ms, 5s))
  play(() => {
    (abena, ama, _, kojo) = usual_four()
    since = checkpoint()
    id = announce_through(ama, [(:akosua, :abena), (:yaa, :abena)], [:akosua, :yaa])
    tab = open_at_width(abena, id, width)
    spot = tap_on(tab, "I have told Akosua Mensah")
    wait(gap)
    tap_at(tab, spot)
    expect have_heard(ama, id) == [:akosua]
    expect headlines(kojo) == [] and since.outgoing_calls(mailbox(:kojo)).is_empty()

    _ = tap_on(tab, "I have told Yaa Owusu")
    expect have_heard(ama, id) == [:akosua, :yaa] and headlines(kojo) == ["A girl!"]
  })
}

test "an elder's second tap doesn't confirm the elder whom he speaks for"
    with scenarios, test_tabs {
  set_time_limit(5m)
  (width, gap) = (each(390, 1280), each(600ms, 1100ms, 5s))
  play(() => {
    (_, ama, kwame, kojo) = usual_four()
    id = announce_through(ama, [(:akosua, :kwame)])
    tab = open_at_width(kwame, id, width)
    spot = tap_on(tab, "I have heard this news")
    wait(gap)
    tap_at(tab, spot)
    expect have_heard(ama, id) == [:kwame] and headlines(kojo) == []
  })
}
