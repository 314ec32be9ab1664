import test_tabs { css }
import server/scenarios { stored_rows, wait }
import ./helpers/mensahs { invited, organized, usual_four }
import ./helpers/samples { numbers }
import ./helpers/screens { show_earlier, thread_on }
import ./helpers/steps {
  acknowledge, announce, announce_through, change_spokesperson, release, write,
}
import ./main { play }

test "what an elder writes while news is held stays among the elders" with scenarios, test_tabs {
  play(() => {
    abena = organized()
    (ama, akosua) = (invited(abena, :ama), invited(abena, :akosua))
    id = announce(ama, [:akosua])
    expect abena.send(Server.replies.add(id, false, "Ayekoo!")) fails e and e.kind is :not_found
    akosua.send(Server.replies.add(id, false, "Wait for the eighth day."))

    tab = akosua.open_tab("/news/{id}")
    tab.type("Your reply", "And call your uncle.")
    release(ama, id)
    wait(5s)
    tab.click("Reply")
    wait(5s)
    tab.click("Only for the host and the elders")
    tab.type("Your reply", "Blessings on her.")
    tab.click("Reply")
    expect tab.texts(css(".reply p"))
      == ["Wait for the eighth day.", "And call your uncle.", "Blessings on her."]

    reader = abena.open_tab("/news/{id}")
    expect reader.texts(css(".reply p")) == ["Blessings on her."]
    expect reader.texts(css(".reply .name-tag small")) == ["your father's mother"]
    expect abena.send(Server.replies.add(id, true, "Me too")) fails e and e.kind is :forbidden
  })
}

test "a private reply is still private after a look at another screen" with scenarios, test_tabs {
  play(() => {
    abena = organized()
    (ama, akosua) = (invited(abena, :ama), invited(abena, :akosua))
    id = announce(ama, [:akosua])
    tab = akosua.open_tab("/news/{id}")
    tab.click("I have heard this news")
    wait(20s)
    expect tab.is_checked("Only for the host and the elders")
    tab.type("Your reply", "Call your uncle.")
    tab.click("Family")
    tab.back()
    if tab.is_visible("Continue here") { tab.click("Continue here") }
    tab.click("Reply")
    expect ama.send(Server.replies.list(id, none)).newest.map(it => it.text) == ["Call your uncle."]
    expect abena.send(Server.replies.list(id, none)).newest == []
  })
}

test "the notes on who reads a reply mention spokespeople while there are any"
    with scenarios, test_tabs {
  play(() => {
    (abena, ama, kwame, _) = usual_four()
    id = announce_through(ama)
    (spokesperson, elder) = (abena.open_tab("/news/{id}"), kwame.open_tab("/news/{id}"))
    spokesperson.type("Your reply", "I'll call her tonight.")
    spokesperson.click("Reply")
    wait(5s)
    for tab in [spokesperson, copy elder] {
      expect tab.is_visible("Between the host, the elders and their spokespeople")
      expect tab.is_checked("Only for the host, the elders and their spokespeople")
    }

    change_spokesperson(ama, id, :abena, none)
    expect thread_on(elder) == ["I'll call her tonight."]
    expect elder.is_visible("Between the host and the elders")
    expect elder.is_checked("Only for the host and the elders")
  })
}

test "a reply is removed only by its writer or the host" with scenarios {
  play(() => {
    abena = organized()
    (ama, kojo) = (invited(abena, :ama), invited(abena, :kojo))
    id = announce(ama, [])
    kojo.send(Server.replies.add(id, false, "Ayekoo!"))
    [reply] = abena.send(Server.replies.list(id, none)).newest else never
    removing = Server.replies.remove(id, reply.id)
    expect not reply.may_remove
    expect abena.send(removing) fails e and e.kind is :forbidden
    if each(true, false) { ama.send(removing) } else { kojo.send(removing) }
    expect abena.send(Server.replies.list(id, none)).newest == []
  })
}

// ## Long threads

test "a long thread is shown 50 at a time, from its end" with scenarios, test_tabs {
  play(() => {
    abena = organized()
    (ama, kojo) = (invited(abena, :ama), invited(abena, :kojo))
    id = announce(ama, [])
    write(abena, id, numbers(1, 120))
    tab = kojo.open_tab("/news/{id}")
    expect thread_on(tab) == numbers(71, 120)
    tab.click(show_earlier)
    expect thread_on(tab) == numbers(21, 120)

    last = each(120, 121)
    write(abena, id, numbers(121, last))
    expect thread_on(tab) == numbers(21, last)
    tab.click(show_earlier)
    expect thread_on(tab) == numbers(1, last) and not tab.is_visible(show_earlier)
  })
}

test "private replies neither shorten a reader's page nor give it a button"
    with scenarios, test_tabs {
  play(() => {
    abena = organized()
    (ama, kwame, kojo) = (invited(abena, :ama), invited(abena, :kwame), invited(abena, :kojo))
    id = announce(ama, [:kwame])
    write(kwame, id, numbers(1, 30), is_private: true)
    acknowledge(kwame, id)
    write(abena, id, numbers(31, 80))
    write(kwame, id, numbers(81, 110), is_private: true)
    (reader, host) = (kojo.open_tab("/news/{id}"), ama.open_tab("/news/{id}"))
    expect thread_on(reader) == numbers(31, 80) and not reader.is_visible(show_earlier)
    expect thread_on(host) == numbers(61, 110) and host.is_visible(show_earlier)

    // Nor does it help to know a private reply's id, or its place.
    hosts_thread = ama.send(Server.replies.list(id, none))
    ids = PageOfIds.of(hosts_thread.newest.map(reply => reply.id)) else never
    expect kojo.send(Server.replies.with_ids(id, ids)).map(reply => reply.text) == numbers(61, 80)
    expect kojo.send(Server.replies.list(id, hosts_thread.next_start))
      == kojo.send(Server.replies.list(id, none))
  })
}

type Burst = Int where 1 <= it <= 70
type Move = write(Burst) | write_privately(Burst) | remove(Burst) | click | click_twice

// `oldest` is the number of the earliest reply that the reader has asked for.
fn should_show(visible: [Int], oldest: Int?) -> List<Int> {
  newest = visible.reversed().chunks(50).first() else []
  visible.filter(number => newest.has(number) or (oldest is some(from) and number >= from))
}

// The model is never told of a reply that the reader may not see, so can't give one away.
test "an open thread has each reply once, with no gaps, while others come and go" (
  is_elder: Bool,
  moves: [Move; 8],
) with scenarios, test_tabs {
  set_time_limit(3m)
  play(() => {
    abena = organized()
    (kwame, kojo, id) = (invited(abena, :kwame), invited(abena, :kojo), announce(abena, [:kwame]))
    acknowledge(kwame, id)
    write(abena, id, numbers(1, 110))
    tab = (if is_elder { kwame } else { kojo }).open_tab("/news/{id}")
    var visible = List.filled_by(110, i => i + 1), written = 110, oldest: Int? = none
    for move in moves {
      match move {
        :write(count) | :write_privately(count) => {
          is_private = move is :write_privately(_)
          write(abena, id, numbers(written + 1, written + count), is_private: is_private)
          if is_elder or not is_private { visible += List.filled_by(count, i => written + 1 + i) }
          written += count
        }
        :remove(nth) => {
          shown = should_show(visible, oldest)
          number = shown[(nth - 1) % shown.size]
          abena.send(Server.replies.remove(id, saved_id(number)))
          visible.retain(other => other != number)
        }
        :click | :click_twice => for _ in 0..(if move is :click { 1 } else { 2 }) {
          hidden = visible.size - should_show(visible, oldest).size
          if hidden == 0 { break }
          wait(2s)
          tab.click(show_earlier)
          oldest = visible[max(0, hidden - 50)]
        }
      }

      shown = should_show(visible, oldest)
      expect thread_on(tab) == shown.map(number => "{number}")
      expect tab.is_visible(show_earlier) == (shown.size < visible.size)
    }
  })
}

// It's found in the store, so as not to depend on the query that's being tested.
fn saved_id(number: Int) -> Text {
  row = stored_rows("replies").first_where(it => it.value.contains("\"{number}\"")) else never
  Text(row.key.split('"').list()[3])
}
