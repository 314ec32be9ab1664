import calls { Edit, Seen }
import server/scenarios { checkpoint, kill, set_peer, start, wait }
import ./helpers/mailboxes { Mail, mail_to, mail_to_each, mailbox, only_mail_to, quiet_moment }
import ./helpers/mensahs { Clients, invited, organized, the_nine, usual_four, Who }
import ./helpers/samples { at_the_hall, at_venue, birth, next_week, outdooring }
import ./helpers/steps {
  acknowledge, announce, announce_through, change_spokesperson, confirm, edit_to, release,
  take_down, update_readers,
}
import ./main { play }
import ./membership
import ./post { Words }
import ./receipts
import ./recording
import ./revising

test "each person is mailed once, when their turn comes" with scenarios {
  play(() => {
    abena = organized()
    (yaw, efua, _, _) =
      (invited(abena, :yaw), invited(abena, :efua), invited(abena, :kojo), invited(abena, :yaa))
    (since, people) = (checkpoint(), [Who.yaw, Who.efua, Who.kojo, Who.yaa])
    id = announce(yaw, [:efua])
    expect mail_to_each(since, people) == [[], [:hear_first], [], []]

    if each(true, false) { release(yaw, id) }
    acknowledge(efua, id)
    expect mail_to_each(since, people) == [[], [:hear_first], [:news], []]
    lines = only_mail_to(since, :kojo).body.lines().map(line => Text(line))
    expect lines[0] == "Yaw Mensah, your mother's brother, has news for you."
    expect lines[2] == "https://app.example/news/{id}"
  })
}

test "mail goes again to an elder who is asked again, and to all if a gathering moves"
    with scenarios {
  play(() => {
    abena = organized()
    (efua, _, _) = (invited(abena, :efua), invited(abena, :yaw), invited(abena, :kojo))
    (since, people) = (checkpoint(), [Who.efua, Who.yaw, Who.kojo])
    id = announce(abena, [:efua, :yaw])
    acknowledge(efua, id)
    twins = Words { ..birth, headline: "Twins!" }
    _ = abena.send(Server.revising.reword(id, Seen.of(true), Edit.of(birth, twins)))
    expect mail_to_each(since, people) == [[:hear_first, :hear_first], [:hear_first], []]

    release(abena, id, twins)
    _ = abena.send(
      Server.revising.reword(id, Seen.of(false), Edit.of(twins, outdooring("2027-03-08")))
    )
    expect mail_to_each(since, people)
      == [[:hear_first, :hear_first, :news], [:hear_first, :news], [:news, :news]]
  })
}

test "no news is mailed to an address whose invitation hasn't been accepted" with scenarios {
  play(() => {
    (abena, since) = (organized(), checkpoint())
    abena.send(Server.membership.invite(Who.kojo.id(), "kojo@example.com"))
    _ = announce(abena, [])
    expect mail_to(since, :kojo) == [:invitation]
  })
}

test "mail that waits for the relay goes only to those who still have the post" with scenarios {
  play(() => {
    abena = organized()
    _ = (invited(abena, :kojo), invited(abena, :adwoa))
    since = checkpoint()
    set_peer("smtp", :down)
    (id, mistake) = (announce(abena, []), announce(abena, []))
    take_down(abena, mistake)
    abena.send(Server.recording.untie(Who.adwoa.id(), :spouse, Who.kwame.id()))
    update_readers(abena, id)
    expect mail_to_each(since, [:kojo, :adwoa]) == [[], []]

    set_peer("smtp", :ok)
    wait(15m)
    expect mail_to_each(since, [:kojo, :adwoa]) == [[:news], []]
  })
}

test "a mail that a crash repeats has the same id, so that a mailbox shows it once" with scenarios {
  play(() => {
    abena = organized()
    (_, since) = (invited(abena, :kojo), checkpoint())
    set_peer("smtp", :slow(20s))
    _ = announce(abena, [])
    wait(5s)
    kill()
    set_peer("smtp", :ok)
    start([])
    wait(5m)
    _ = announce(abena, [])
    expect mail_to(since, :kojo) == [:news, :news, :news]
    [first, repeated, other] =
      mailbox(since, :kojo).map(sent => sent.header("message-id")) else never
    expect first == repeated and first != other
  })
}

test "an elder's mail asks them to acknowledge, and no mail or log has the news" with scenarios {
  play(() => {
    abena = organized()
    (_, since) = (invited(abena, :efua), checkpoint())
    _ = announce(abena, [:efua])
    expect mail_to(since, :efua) == [:hear_first]
    expect only_mail_to(since, :efua).body
      .starts_with("Abena Mensah, your brother's daughter, would like you to hear some news first.")
    expect since.places_reached(birth.headline) == [] and since.places_reached(birth.message) == []
  })
}

// ## When a venue changes

test "guests are mailed when a venue changes, and keep their answers" with scenarios {
  play(() => {
    abena = organized()
    (ama, kojo, _) = (invited(abena, :ama), invited(abena, :kojo), invited(abena, :esi))
    (planned, guests) = (outdooring("2027-03-08"), [Who.abena, Who.kojo, Who.esi])
    id = announce(ama, [], planned)
    kojo.send(Server.receipts.answer(id, Seen.of(planned.gathers_at()), :coming))

    since = quiet_moment()
    edit_to(ama, id, at_the_hall(planned))
    for who in guests { expect mail_to(since, who) == [:new_venue] }
    expect only_mail_to(since, :kojo).body.lines().join(" ")
      == "Ama Boateng, your sister, {Mail.new_venue.opening}  https://app.example/news/{id}"
    for secret in ["The family house", "The church hall", planned.headline] {
      expect since.places_reached(secret) == []
    }

    edit_to(ama, id, Words { ..at_the_hall(planned), message: "Wear white." })
    expect mail_to_each(since, guests) == [[:new_venue], [:new_venue], [:new_venue]]
    expect kojo.send(Server.receipts.guest_list(id)).my_answer == :coming

    edit_to(ama, id, at_venue(outdooring("2027-03-09"), "The school"))
    for who in guests { expect mail_to(since, who) == [:new_venue, :news] }
    expect kojo.send(Server.receipts.guest_list(id)).guests == [] and mail_to(since, :ama) == []
  })
}

test "a new venue isn't mailed while its post is held, or once it has begun" with scenarios {
  play(() => {
    abena = organized()
    (ama, kwame, _) = (invited(abena, :ama), invited(abena, :kwame), invited(abena, :kojo))
    (since, planned) = (checkpoint(), outdooring("2027-03-01", at: "10:00"))
    id = announce(ama, [:kwame], planned)
    edit_to(ama, id, at_the_hall(planned))
    expect mail_to(since, :kojo) == []
    acknowledge(kwame, id, at_the_hall(planned))
    expect mail_to(since, :kojo) == [:news]

    wait(1h)
    edit_to(ama, id, at_venue(planned, "The school"))
    expect mail_to_each(since, [:ama, :kwame, :kojo]) == [[], [:hear_first], [:news]]
  })
}

type Stage = held | released | out | begun

// London keeps Accra's time in March, so `same_moment` changes only how the time is written.
type Timing = as_planned | same_moment | another_day | called_off

table Timing.words(self) -> Words {
  :as_planned  => outdooring("2027-03-01", at: "10:00")
  :same_moment => outdooring("2027-03-01", "Europe/London", "10:00")
  :another_day => outdooring("2027-03-08")
  :called_off  => birth
}

// Kwame and Efua are the elders, and only Kwame has heard until it's `out`. Kojo is in the
// audience, and so is Esi, who is only invited. Yaa isn't.
test "any edit to where or when to go is mailed once, to just those who have the news"
    with scenarios {
  set_time_limit(2m)
  (stage, timing) = (each(Stage.all), each(Timing.all))
  (has_new_venue, message) = (each(true, false), each(birth.message, "Wear white."))
  timed = Words { ..timing.words(), message }
  (planned, edited) =
    (Timing.as_planned.words(), if has_new_venue { at_the_hall(timed) } else { timed })
  play(() => {
    abena = organized()
    [ama, kwame, efua, _, _] =
      [Who.ama, Who.kwame, Who.efua, Who.kojo, Who.yaa].map(who => invited(abena, who)) else never
    abena.send(Server.membership.invite(Who.esi.id(), "esi@example.com"))
    id = announce(ama, [:kwame, :efua], planned)
    acknowledge(kwame, id, planned)
    if stage is :released { release(ama, id, planned) }
    if stage is :out | :begun { acknowledge(efua, id, planned) }
    wait(if stage is :begun { 1h } else { 1m })

    since = checkpoint()
    edit_to(ama, id, edited)
    has_new_time = timing is :another_day | :called_off
    is_called_off = timing is :called_off and stage != :begun
    for who in [Who.ama, Who.kwame, Who.efua, Who.kojo, Who.esi, Who.yaa] {
      expect mail_to(since, who) == match (stage, who) {
        (:held, :kwame | :efua) if is_called_off => [:call_off_with_request]
        (_, :kwame | :efua) | (:released | :out, :kojo) if is_called_off => [:call_off]
        (:held, :kwame) if edited != planned => [:hear_first]
        (:held, :efua) if has_new_time => [:hear_first]
        (:held, _) | (_, :ama | :esi | :yaa) => []
        _ if has_new_time => [:news]
        (:released | :out, _) if has_new_venue => [:new_venue]
        else => []
      }
    }

    for secret in ["The family house", "The church hall", edited.headline, edited.message] {
      expect since.places_reached(secret) == []
    }
  })
}

// ## To spokespeople

test "a spokesperson is asked to carry the news, and isn't mailed again when it goes out"
    with scenarios {
  play(() => {
    (abena, ama, kwame, _) = usual_four()
    (since, people) = (checkpoint(), [Who.abena, Who.kwame, Who.kojo, Who.ama])
    id = announce_through(ama)
    confirm(abena, id)
    expect mail_to_each(since, people) == [[:carry], [:hear_first], [], []]
    expect only_mail_to(since, :abena).body
      .starts_with("Ama Boateng, your father's sister's daughter, {Mail.carry.opening}")
    acknowledge(kwame, id)
    expect mail_to_each(since, people) == [[:carry], [:hear_first], [:news], []]
    for secret in [birth.headline, birth.message] { expect since.places_reached(secret) == [] }
  })
}

test "someone with several parts gets one mail for a change, and the host gets none"
    with scenarios {
  play(() => {
    (abena, ama, _, _) = usual_four()
    (efua, _, since) = (invited(abena, :efua), invited(abena, :yaw), checkpoint())
    id = announce_through(ama, [(:akosua, :efua), (:yaw, :efua)], [:akosua, :yaw, :efua])
    expect mail_to(since, :efua) == [:carry]
    expect only_mail_to(since, :efua).body.contains("acknowledge it yourself")
    acknowledge(efua, id)
    confirm(efua, id)
    edit_to(ama, id, Words { ..birth, message: "Twins!" })
    expect mail_to(since, :efua) == [:carry, :carry]

    _ = announce_through(ama, [(:akosua, :ama)])
    change_spokesperson(ama, id, :efua, :ama)
    expect mail_to(since, :ama) == []
  })
}

test "a new spokesperson is mailed, and the one they replace only when it goes out" with scenarios {
  play(() => {
    (abena, ama, kwame, _) = usual_four()
    (yaa, id) = (invited(abena, :yaa), announce_through(ama))

    since = quiet_moment()
    change_spokesperson(ama, id, :abena, :yaa)
    change_spokesperson(ama, id, :yaa, :yaa)
    expect mail_to_each(since, [:yaa, :abena, :kwame]) == [[:carry], [], []]
    confirm(yaa, id)
    acknowledge(kwame, id)
    expect mail_to(since, :yaa) == [:carry] and mail_to(since, :abena) == [:news]
  })
}

test "a request to carry news isn't sent to someone who was dropped while it waited"
    with scenarios {
  play(() => {
    (_, ama, _, _) = usual_four()
    (since, named) = (checkpoint(), each(Who.abena, Who.kwame))
    set_peer("smtp", :down)
    id = announce_through(ama, [(:akosua, named)])
    change_spokesperson(ama, id, named, none)
    is_released = each(true, false)
    if is_released { release(ama, id) }
    set_peer("smtp", :ok)
    wait(15m)
    expect mail_to(since, :abena) == if is_released { [:news] } else { [] }
    expect mail_to(since, :kwame) == if is_released { [:news] } else { [:hear_first] }
  })
}

// Abena speaks for Akosua, and has confirmed. Yaa, who isn't in the audience, speaks for Kwame, who
// hasn't heard until it's `out`.
test "a spokesperson is mailed about an edit just as their elder would be" with scenarios {
  set_time_limit(2m)
  (stage, timing, has_new_venue) = (each(Stage.all), each(Timing.all), each(true, false))
  planned = Timing.as_planned.words()
  edited = if has_new_venue { at_the_hall(timing.words()) } else { timing.words() }
  play(() => {
    (abena, ama, kwame, _) = usual_four()
    _ = invited(abena, :yaa)
    id = announce_through(ama, [(:akosua, :abena), (:kwame, :yaa)], words: planned)
    confirm(abena, id, words: planned)
    if stage is :released { release(ama, id, planned) }
    if stage is :out | :begun { acknowledge(kwame, id, planned) }
    wait(if stage is :begun { 1h } else { 1m })

    since = checkpoint()
    edit_to(ama, id, edited)
    has_new_time = timing is :another_day | :called_off
    for who in [Who.abena, Who.yaa] {
      expect mail_to(since, who) == match (stage, who) {
        (:held, _) if timing is :called_off => [:call_off_with_request]
        (:released | :out, _) if timing is :called_off => [:call_off]
        (:held, :abena) if edited != planned => [:carry]
        (:held, :yaa) if has_new_time => [:carry]
        (:held, _) => []
        _ if has_new_time => [:news]
        (:released | :out, _) if has_new_venue => [:new_venue]
        else => []
      }
    }
  })
}

// ## While the mail waits

test "every kind of waiting mail outlasts a restart" with scenarios {
  play(() => {
    ama = Clients().of(:ama)
    [moved, unticked, taken_down] =
      List.filled_by(3, _ => announce(ama, [], next_week())) else never

    since = quiet_moment()
    set_peer("smtp", :down)
    edit_to(ama, moved, at_the_hall(next_week()))
    edit_to(ama, unticked, birth)
    take_down(ama, taken_down, next_week())
    _ = announce(ama, [], next_week())
    _ = announce_through(ama, [(:akosua, :yaa)], words: next_week())
    kill()
    start([])
    set_peer("smtp", :ok)
    wait(15m)
    for who in the_nine {
      var expected: List<Mail> = [:new_venue, :call_off, :call_off, :news]
      if who is :kwame { expected.push(:hear_first) }
      expect mail_to(since, who).sorted_by(it => it.name) == expected.sorted_by(it => it.name)
    }

    expect mail_to_each(since, [:yaa, :ama]) == [[:carry], []]
  })
}

test "a request still goes to someone who did as it asks while it waited" with scenarios {
  is_released = each(false, true)
  play(() => {
    ((abena, ama, kwame, _), since) = (usual_four(), checkpoint())
    set_peer("smtp", :down)
    id = announce_through(ama, elders: [:akosua, :kwame, :efua])
    confirm(abena, id)
    acknowledge(kwame, id)
    if is_released { release(ama, id) }
    set_peer("smtp", :ok)
    wait(15m)
    expect mail_to(since, :abena) == [:carry]
    expect mail_to(since, :kwame) == if is_released { [:news] } else { [:hear_first] }
  })
}

test "mail that an earlier version left waiting keeps its reason" {
  (fields, reason) = each(
    ("", Reason.their_turn),
    (`,"is_of_new_venue":false,"is_to_carry":false,"called_off_by":null`, Reason.their_turn),
    (`,"is_of_new_venue":true,"is_to_carry":false,"called_off_by":null`, Reason.new_venue),
    (`,"is_of_new_venue":false,"is_to_carry":true,"called_off_by":null`, Reason.to_carry),
    (`,"is_of_new_venue":false,"is_to_carry":false,"called_off_by":8`, Reason.called_off(8)),
  )
  expect json.decode_saved<Notice>(`{"post_id":"a1","to":9` + fields + "}")
    == Notice { post_id: "a1", to: 9, reason }
}
