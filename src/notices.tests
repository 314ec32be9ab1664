import calls { Edit, Seen }
import server/scenarios { Checkpoint, checkpoint, kill, last_as_reply, set_peer, start, wait }
import ./gathering { outdooring }
import ./hosting { announce, birth }
import ./main { play }
import ./mensahs { invited, organized, Who }
import ./news
import ./post { Words }
import ./recording
import ./revising

fn mail_counts(since: Checkpoint, people: [Who]) -> List<Int> {
  wait(1m)
  people.map(who => Int(since.outgoing_calls("MAIL {who.name}@example.com").size))
}

test "each person is mailed once, when their turn comes" with scenarios {
  play(() => {
    abena = organized()
    (yaw, efua, _, _) =
      (invited(abena, :yaw), invited(abena, :efua), invited(abena, :kojo), invited(abena, :yaa))
    (since, people) = (checkpoint(), [Who.yaw, Who.efua, Who.kojo, Who.yaa])
    id = announce(yaw, [:efua])
    expect mail_counts(since, people) == [0, 1, 0, 0]

    if each(true, false) { yaw.send(Server.hosting.release(id, Seen.of(birth))) }
    efua.send(Server.news.acknowledge(id, Seen.of(birth)))
    expect mail_counts(since, people) == [0, 1, 1, 0]
    lines = last_as_reply(since.outgoing_calls("MAIL kojo@example.com")).body
      .lines()
      .map(line => Text(line))
    expect lines[0] == "Yaw Mensah, your mother's brother, has news for you."
    expect lines[2] == "https://app.example/news/{id}"
  })
}

test "mail goes again to an elder who is asked again, and to all if a gathering moves"
    with scenarios {
  play(() => {
    abena = organized()
    (efua, _, _) = (invited(abena, :efua), invited(abena, :yaw), invited(abena, :kojo))
    (since, people) = (checkpoint(), [Who.efua, Who.yaw, Who.kojo])
    id = announce(abena, [:efua, :yaw])
    efua.send(Server.news.acknowledge(id, Seen.of(birth)))
    twins = Words { ..birth, headline: "Twins!" }
    _ = abena.send(Server.revising.reword(id, Seen.of(true), Edit.of(birth, twins)))
    expect mail_counts(since, people) == [2, 1, 0]

    abena.send(Server.hosting.release(id, Seen.of(twins)))
    _ = abena.send(
      Server.revising.reword(id, Seen.of(false), Edit.of(twins, outdooring("2027-03-08")))
    )
    expect mail_counts(since, people) == [3, 2, 2]
  })
}

test "no news is mailed to an address whose invitation hasn't been accepted" with scenarios {
  play(() => {
    (abena, since) = (organized(), checkpoint())
    abena.send(Server.membership.invite(Who.kojo.id(), "kojo@example.com"))
    _ = announce(abena, [])
    expect mail_counts(since, [:kojo]) == [1]  // the invitation
  })
}

test "mail that waits for the relay goes only to those who still have the post" with scenarios {
  play(() => {
    abena = organized()
    _ = (invited(abena, :kojo), invited(abena, :adwoa))
    since = checkpoint()
    set_peer("smtp", :down)
    (id, mistake) = (announce(abena, []), announce(abena, []))
    abena.send(Server.hosting.take_down(mistake, Seen.of(birth)))
    abena.send(Server.recording.untie(Who.adwoa.id(), :spouse, Who.kwame.id()))
    abena.send(Server.revising.readdress(id, Seen.of(abena.send(Server.revising.drift(id)))))
    expect mail_counts(since, [:kojo, :adwoa]) == [0, 0]

    set_peer("smtp", :ok)
    wait(15m)
    expect mail_counts(since, [:kojo, :adwoa]) == [1, 0]
  })
}

test "a mail that a crash repeats has the same id, so that a mailbox shows it once" with scenarios {
  play(() => {
    abena = organized()
    (_, since) = (invited(abena, :kojo), checkpoint())
    set_peer("smtp", :slow(20s))
    _ = announce(abena, [])
    wait(5s)
    kill()
    set_peer("smtp", :ok)
    start([])
    wait(5m)
    _ = announce(abena, [])
    expect mail_counts(since, [:kojo]) == [3]
    [first, repeated, other] = since.outgoing_calls("MAIL kojo@example.com")
        .map(sent => sent.header("message-id"))
      else never
    expect first == repeated and first != other
  })
}

test "an elder's mail asks them to acknowledge, and no mail or log has the news" with scenarios {
  play(() => {
    abena = organized()
    (_, since) = (invited(abena, :efua), checkpoint())
    _ = announce(abena, [:efua])
    expect mail_counts(since, [:efua]) == [1]
    expect last_as_reply(since.outgoing_calls("MAIL efua@example.com")).body
      .starts_with("Abena Mensah, your brother's daughter, would like you to hear some news first.")
    expect since.places_reached(birth.headline) == [] and since.places_reached(birth.message) == []
  })
}
