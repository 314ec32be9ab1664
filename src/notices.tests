import calls { Edit, Seen }
import server/scenarios { Checkpoint, checkpoint, last_as_reply, wait }
import ./gathering { outdooring }
import ./hosting { announce, birth }
import ./main { play }
import ./mensahs { invited, organized, Who }
import ./news
import ./post { Words }
import ./revising

fn mail_counts(since: Checkpoint, people: [Who]) -> List<Int> {
  wait(1m)
  people.map(who => Int(since.outgoing_calls("MAIL {who.name}@example.com").size))
}

test "each person is mailed once, when their turn comes" with scenarios {
  play(() => {
    abena = organized()
    (yaw, efua, _, _) =
      (invited(abena, :yaw), invited(abena, :efua), invited(abena, :kojo), invited(abena, :yaa))
    (since, people) = (checkpoint(), [Who.yaw, Who.efua, Who.kojo, Who.yaa])
    id = announce(yaw, [:efua])
    expect mail_counts(since, people) == [0, 1, 0, 0]

    if each(true, false) { yaw.send(Server.hosting.release(id, Seen.of(birth))) }
    efua.send(Server.news.acknowledge(id, Seen.of(birth)))
    expect mail_counts(since, people) == [0, 1, 1, 0]
    lines = last_as_reply(since.outgoing_calls("MAIL kojo@example.com")).body
      .lines()
      .map(line => Text(line))
    expect lines[0] == "Yaw Mensah, your mother's brother, has news for you."
    expect lines[2] == "https://app.example/news/{id}"
  })
}

test "mail goes again to an elder who is asked again, and to all if a gathering moves"
    with scenarios {
  play(() => {
    abena = organized()
    (efua, _, _) = (invited(abena, :efua), invited(abena, :yaw), invited(abena, :kojo))
    (since, people) = (checkpoint(), [Who.efua, Who.yaw, Who.kojo])
    id = announce(abena, [:efua, :yaw])
    efua.send(Server.news.acknowledge(id, Seen.of(birth)))
    twins = Words { ..birth, headline: "Twins!" }
    _ = abena.send(Server.revising.reword(id, Seen.of(true), Edit.of(birth, twins)))
    expect mail_counts(since, people) == [2, 1, 0]

    abena.send(Server.hosting.release(id, Seen.of(twins)))
    _ = abena.send(
      Server.revising.reword(id, Seen.of(false), Edit.of(twins, outdooring("2027-03-08")))
    )
    expect mail_counts(since, people) == [3, 2, 2]
  })
}

test "no news is mailed to an address whose invitation hasn't been accepted" with scenarios {
  play(() => {
    (abena, since) = (organized(), checkpoint())
    abena.send(Server.membership.invite(Who.kojo.id(), "kojo@example.com"))
    _ = announce(abena, [])
    expect mail_counts(since, [:kojo]) == [1]  // the invitation
  })
}
