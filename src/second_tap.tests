// A second tap on one spot never speaks for another elder. These need layout, so run in Chromium.
import calls { Edit, Seen }
import random
import test_tabs { BrowserTab, css, role }
import server/scenarios { TestClient, checkpoint, wait }
import ./helpers/mailboxes { mailbox }
import ./helpers/mensahs { invited, record_passing, usual_four, Who }
import ./helpers/samples { outdooring }
import ./helpers/steps {
  acknowledge, announce_through, change_spokesperson, confirm, edit_to, headlines, release,
}
import ./main { play }
import ./news
import ./post { Words }
import ./receipts
import ./recording { Details }

// A point of the window, which stays where it is when the page moves under it.
data Spot { x: F64, y: F64 }

fn tap_at(tab: BrowserTab, spot: Spot) {
  page = tab.bounding_box(css("html"))
  tab.finger_down(css("html"), spot.x - page.x, spot.y - page.y)
  tab.finger_up()
}

// The first press after an edit is always stopped, so that the new words are read.
fn tap_twice_at(tab: BrowserTab, spot: Spot) {
  tap_at(tab, spot)
  wait(1s)
  tap_at(tab, spot)
}

// Scrolls a button clear of the page's bars, taps it and says where. `depth` is how far down it.
fn tap_on(tab: BrowserTab, button: Str, depth: F64 = 0.5) -> Spot {
  tab.hover(button)
  tab.scroll_by(button, 0.0, tab.bounding_box(button).y - 400.0)
  box = tab.bounding_box(button)
  spot = Spot { x: box.x + 40.0, y: box.y + box.height * depth }
  tap_at(tab, spot)
  spot
}

fn open_at_width(reader: TestClient, id: Text, width: Int) -> BrowserTab {
  tab = reader.open_tab("/news/{id}")
  tab.resize(width, 800)
  tab
}

fn have_heard(host: TestClient, id: Text) -> List<Who> {
  wait(2s)
  heard = host.send(Server.news.one(id)).elders.filter(elder => elder.hearing != :not_yet)
  Who.all.filter(who => heard.any(elder => elder.addressee.relative.id == who.id()))
}

test "a spokesperson's second tap doesn't confirm her other elder" with scenarios, test_tabs {
  set_time_limit(5m)
  (width, gap) = (each(390, 1280), each(600ms, 1100ms, 5s))
  play(() => {
    (abena, ama, _, kojo) = usual_four()
    since = checkpoint()
    id = announce_through(ama, [(:akosua, :abena), (:yaa, :abena)], [:akosua, :yaa])
    tab = open_at_width(abena, id, width)
    spot = tap_on(tab, "I have told Akosua Mensah")
    wait(gap)
    tap_at(tab, spot)
    expect have_heard(ama, id) == [:akosua]
    expect headlines(kojo) == [] and mailbox(since, :kojo).is_empty()

    _ = tap_on(tab, "I have told Yaa Owusu")
    expect have_heard(ama, id) == [:akosua, :yaa] and headlines(kojo) == ["A girl!"]
  })
}

test "an elder's second tap doesn't confirm the elder whom he speaks for"
    with scenarios, test_tabs {
  set_time_limit(5m)
  (width, gap) = (each(390, 1280), each(600ms, 1100ms, 5s))
  play(() => {
    (_, ama, kwame, kojo) = usual_four()
    id = announce_through(ama, [(:akosua, :kwame)])
    tab = open_at_width(kwame, id, width)
    spot = tap_on(tab, "I have heard this news")
    wait(gap)
    tap_at(tab, spot)
    expect have_heard(ama, id) == [:kwame] and headlines(kojo) == []
  })
}

test "a double click tells only the elder whose button it began on" with scenarios, test_tabs {
  play(() => {
    (abena, ama, _, _) = usual_four()
    id = announce_through(ama, [(:akosua, :abena), (:kwame, :abena)])
    tab = abena.open_tab("/news/{id}")
    tab.double_click("I have told Akosua Mensah")
    wait(2s)
    expect tab.texts(css(".acknowledge button")) == ["I have told Kwame Mensah"]
  })
}

// ## Whatever moves the page

// Kwame is an elder, and speaks for the other three.
const elders: List<Who> = [:kwame, :akosua, :efua, :yaa]

type Meanwhile =
  | nothing
  | efua_hears
  | dropped(Who)
  | passes_on(Who)
  | released
  | edited(lines: Int)

fn button_for(elder: Who) -> Text {
  if elder is :kwame { return "I have heard this news" }
  css(".acknowledge button", showing: elder.full_name)
}

fn with_lines(count: Int) -> Words {
  Words { ..outdooring("2027-03-08"), message: "Come.\n".repeat(count) + "Do." }
}

fn announce_to_kwame(host: TestClient) -> Text {
  announce_through(host, elders[1..].map(elder => (elder, Who.kwame)), elders, with_lines(4))
}

test "taps on one spot speak for one elder, whatever happens between them"
    with scenarios, test_tabs {
  set_time_limit(5m)

  // A run in Chromium takes seconds, so there are few, and each has every kind of event.
  var draw = random.new(each(0..24))
  (width, meant) = (if draw.below(2) == 0 { 390 } else { 1280 }, elders[draw.below(4)])
  depth = 0.1 + 0.8 * draw.float()
  var events: List<Meanwhile> = [
    :nothing,
    :efua_hears,
    :released,
    :dropped(elders[draw.below(4)]),
    :passes_on(elders[draw.below(4)]),
  ]
  for _ in 0..3 { events.push(:edited(1 + draw.below(8))) }
  draw.shuffle(edit events)
  play(() => {
    (abena, ama, kwame, _) = usual_four()
    (efua, id) = (invited(abena, :efua), announce_to_kwame(ama))
    tab = open_at_width(kwame, id, width)
    spot = tap_on(tab, button_for(meant), depth)
    expect have_heard(ama, id) == [meant]
    for event in events {
      words = ama.send(Server.news.one(id)).story.words

      // Some of these come too late to be allowed, and then nothing happens.
      match event {
        :nothing => wait(10m)
        :efua_hears => acknowledge(efua, id, words)
        :dropped(elder) => change_spokesperson(ama, id, :kwame, none, elder)
        :passes_on(elder) => record_passing(abena, elder)
        :released => release(ama, id, words)
        :edited(lines) => edit_to(ama, id, with_lines(lines))
      } catch _ {}

      others = have_heard(ama, id).filter(who => who != meant)
      tap_twice_at(tab, spot)
      expect have_heard(ama, id).filter(who => who != meant) == others
      expect ama.send(Server.receipts.guest_list(id)).guests
        .all(guest => guest.through is none or guest.relative.id == meant.id())
    }
  })
}

// How far down the page it is, however that's scrolled.
fn top_of(tab: BrowserTab, button: Str) -> F64 {
  (tab.bounding_box(button).y - tab.bounding_box(css("html")).y).round()
}

test "no button for an elder moves when another is pressed" with scenarios, test_tabs {
  set_time_limit(5m)
  (width, order) = (each(390, 1280), each(elders, elders.reversed()))
  play(() => {
    (abena, ama, kwame, _) = usual_four()

    // A namesake makes Efua's button a tall one.
    home = "Walthamstow, in the north-east of London"
    moving = Edit.of(Details(Who.efua.person()), Details { ..Details(Who.efua.person()), home })
    _ = abena.send(Server.recording.change_person(Who.efua.id(), moving))
    _ = abena.send(Server.recording.add_person(Details { name: "Efua Owusu" }))
    id = announce_to_kwame(ama)
    tab = open_at_width(kwame, id, width)
    wait(2s)
    tops = order.map(elder => top_of(tab, button_for(elder)))
    for done, elder in order {
      expect order[done..].map(later => top_of(tab, button_for(later))) == tops[done..]
      _ = tap_on(tab, button_for(elder))
      expect have_heard(ama, id).size == done + 1
    }
  })
}

test "someone who has told both can confirm both by the keyboard, but not with one key twice"
    with scenarios, test_tabs {
  play(() => {
    (_, ama, kwame, _) = usual_four()
    id = announce_to_kwame(ama)
    tab = kwame.open_tab("/news/{id}")
    tab.press_in(button_for(:akosua), "enter")
    wait(5s)
    tab.press("enter")
    expect have_heard(ama, id) == [:akosua]
    tab.press_in(button_for(:efua), "enter")
    expect have_heard(ama, id) == [:akosua, :efua]
    expect tab.texts(css(".settled")) == ["Akosua Mensah has heard", "Efua Owusu has heard"]
  })
}

test "a button that an edit has moved under a finger says so, and works at another spot"
    with scenarios, test_tabs {
  play(() => {
    (_, ama, kwame, _) = usual_four()
    id = announce_to_kwame(ama)
    tab = open_at_width(kwame, id, 1280)
    spot = tap_on(tab, button_for(:efua))
    edit_to(ama, id, with_lines(6))
    wait(5s)
    tap_at(tab, spot)
    expect tab.has_text(role(:alert), "If you mean Akosua Mensah, tap another part of the button.")
    expect have_heard(ama, id) == []
    tap_twice_at(tab, Spot { ..spot, x: spot.x + 60.0 })
    expect have_heard(ama, id) == [:akosua]
  })
}

test "a button that an edit brings back works at once" with scenarios, test_tabs {
  play(() => {
    ((_, ama, kwame, _), elder) = (usual_four(), each(Who.kwame, Who.akosua))
    id = announce_through(ama, [(:akosua, :kwame)], words: with_lines(1))
    tab = kwame.open_tab("/news/{id}")
    tab.click(button_for(elder))
    edit_to(ama, id, with_lines(2))
    expect have_heard(ama, id) == []
    tab.click(button_for(elder))
    expect have_heard(ama, id) == [elder]
  })
}

test "a second tap doesn't answer a gathering for another elder" with scenarios, test_tabs {
  set_time_limit(5m)
  play(() => {
    (abena, ama, kwame, _) = usual_four()
    (id, words) = (announce_to_kwame(ama), with_lines(4))
    for elder in [Who.efua, Who.yaa] { confirm(kwame, id, elder, words) }
    tab = open_at_width(kwame, id, each(390, 1280))
    spot = tap_on(tab, "Efua Owusu: Coming")

    // Once she has answered for herself, her row goes.
    start = Seen.of(words.gathers_at())
    invited(abena, :efua).send(Server.receipts.answer(id, start, :coming))
    wait(5s)
    tab.scroll_by(css(".guests"), 0.0, each(0.0, 3.0))  // A finger may nudge the page.
    tap_at(tab, spot)
    wait(2s)
    expect tab.texts(css(".guests p")) == ["Coming (1): Efua Owusu"]
  })
}
