import calls { Edit, Seen }
import test_tabs { css }
import server/scenarios { wait }
import ./helpers/mensahs { organized }
import ./helpers/samples { at_the_hall, birth, outdooring }
import ./helpers/steps { announce }
import ./main { play }
import ./news
import ./post { Words }
import ./revising

fn start_of(words: Words) -> Moment? { words.gathering?.starts_at() }

test "a gathering starts by the clocks at its venue, in winter and in summer" {
  expect start_of(outdooring("2027-07-01")) == time.parse("2027-07-01T05:30:00Z")
  expect start_of(outdooring("2027-03-08", "America/Toronto")) == time.parse("2027-03-08T10:30:00Z")
  expect start_of(outdooring("2027-07-01", "America/Toronto")) == time.parse("2027-07-01T09:30:00Z")
  expect start_of(outdooring("2027-03-14", "America/Toronto", "02:30")) is none
  expect start_of(outdooring("2027-07-01", "Africa/Atlantis")) is none
}

test "gatherings are listed soonest first, and can't be set in the past" with scenarios {
  play(() => {
    abena = organized()
    (past, soon) = (outdooring("2027-03-01"), outdooring("2027-03-01", at: "10:00"))
    expect announce(abena, [], past) fails e and e.message.contains("already passed")
    _ = announce(abena, [], outdooring("9999-12-31"))
    id = announce(abena, [], soon)
    _ = announce(abena, [], outdooring("2027-03-08"))
    expect abena.send(Server.news.coming_up()).map(it => it.headline)
      == ["Outdooring on 2027-03-01", "Outdooring on 2027-03-08", "Outdooring on 9999-12-31"]

    // Once it's over, its host can still add their thanks.
    wait(1h)
    expect abena.send(Server.news.coming_up()).size == 2
    expect abena.send(Server.revising.reword(id, Seen.of(false), Edit.of(soon, past))) fails e
      and e.message.contains("already passed")
    _ = abena.send(
      Server.revising.reword(
        id,
        Seen.of(false),
        Edit.of(soon, Words { ..soon, message: "Medaase!" }),
      )
    )
  })
}

test "a host can change the venue just after a gathering has begun" with scenarios {
  play(() => {
    (abena, planned) = (organized(), outdooring("2027-03-01", at: "10:00"))
    id = announce(abena, [], planned)
    wait(70m)
    change = Edit.of(planned, at_the_hall(planned))
    _ = abena.send(Server.revising.reword(id, Seen.of(false), change))
    expect abena.send(Server.news.one(id)).story.words.gathering?.venue == "The church hall"
  })
}

// By the time of the edit, `begun` began an hour ago.
type When = no_gathering | begun | ahead | yesterday | impossible

table When.words(self) -> Words {
  :no_gathering => birth
  :begun        => outdooring("2027-03-01", at: "10:00")
  :ahead        => outdooring("2027-03-08")
  :yesterday    => outdooring("2027-02-28")
  :impossible   => outdooring("2027-03-14", "America/Toronto", "02:30")
}

test "an edit is refused only if it sets a time that nobody could come at" with scenarios {
  (was, now) = (each(When.no_gathering, When.begun, When.ahead), each(When.all))
  edited = if each(true, false) { at_the_hall(now.words()) } else { now.words() }
  play(() => {
    abena = organized()
    id = announce(abena, [], was.words())
    wait(2h)
    editing = Server.revising.reword(id, Seen.of(false), Edit.of(was.words(), edited))
    is_fair = now == was or now is :no_gathering | :ahead
    expect abena.post_call(editing).status() == if is_fair { 200 } else { 400 }
    expect abena.send(Server.news.one(id)).story.words == if is_fair { edited } else { was.words() }
  })
}

test "a gathering is shown in its own time and in the reader's" with scenarios, test_tabs {
  play(() => {
    tab = organized().open_tab("/share")
    tab.type("Headline", "Thanksgiving")
    tab.type("Message", "All are welcome.")
    tab.click("This invites people to a gathering")
    tab.type("Where", "Yaw's house")
    tab.type("Date", "2027-03-06")
    tab.type("Time there", "20:00")
    tab.type("Time zone", "Toronto")
    tab.type("Group 1", "The whole family")
    tab.click("Send to the audience now")
    expect tab.texts(css(".gathering p"))
      == ["Saturday, March 6, 2027 at 8:00 PM", "Yaw's house", "Mar 7, 2027, 1:00 AM where you are"]
    tab.click("News")
    expect tab.texts(css(".coming-up .leaf span")) == ["Mar", "6"]
    expect tab.texts(css(".coming-up b")) == ["Thanksgiving"]
  })
}
