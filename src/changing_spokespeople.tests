// A host names, replaces and drops spokespeople while a post is held.
import calls { Edit, Seen }
import tasks
import test_tabs { css }
import server/scenarios { TestClient, move_clock, stored_rows, wait }
import ./helpers/mensahs { invited, usual_four, Who }
import ./helpers/samples { birth, numbers }
import ./helpers/screens { pick_spokesperson, show_earlier, thread_on }
import ./helpers/steps {
  acknowledge, announce_through, change_spokesperson, confirm, headlines, release, update_readers,
  write,
}
import ./main { play }
import ./news
import ./post { Bookmark, Words }
import ./recording
import ./replies { PageOfIds }
import ./revising

fn thread_of(reader: TestClient, id: Text) -> List<Text> {
  reader.send(Server.replies.list(id, none)).newest.map(reply => reply.text)
}

test "a replaced spokesperson loses the post, and the new one gets no earlier reply"
    with scenarios, test_tabs {
  play(() => {
    (abena, ama, kwame, kojo) = usual_four()
    yaa = invited(abena, :yaa)
    id = announce_through(ama)
    write(kwame, id, numbers(1, 60))
    write(abena, id, numbers(61, 61))
    dropped = abena.open_tab("/news/{id}")
    change_spokesperson(ama, id, :abena, :yaa)
    write(kwame, id, numbers(62, 62))
    wait(5s)
    for outsider in [dropped, kojo.open_tab("/news/{id}")] {
      expect outsider.texts(css("h1"))
        == ["There's no news for you here. It may have been taken down."]
    }

    expect confirm(abena, id) fails e and e.kind is :not_found

    tab = yaa.open_tab("/news/{id}")
    expect thread_on(tab) == ["62"] and not tab.is_visible(show_earlier)
    for insider in [copy ama, copy kwame] {
      theirs = insider.open_tab("/news/{id}")
      theirs.click(show_earlier)
      expect thread_on(theirs) == numbers(1, 62)
    }

    // Nor does it help to know an earlier reply's id, or its place.
    ids = PageOfIds.of(ama.send(Server.replies.list(id, none)).newest.map(it => it.id)) else never
    expect yaa.send(Server.replies.with_ids(id, ids)).map(reply => reply.text) == ["62"]
    expect yaa.send(Server.replies.remove(id, ids[0])) fails e and e.kind is :not_found
    expect yaa.send(Server.replies.list(id, Bookmark { at: Moment.epoch(), id: "" }))
      == yaa.send(Server.replies.list(id, none))

    confirm(yaa, id)
    acknowledge(kwame, id)
    expect headlines(abena) == ["A girl!"] and thread_of(abena, id) == []
    abena.send(Server.recording.untie(Who.adwoa.id(), :spouse, Who.kwame.id()))
    update_readers(ama, id)
    write(kojo, id, ["Ayekoo!"])
    write(yaa, id, ["She is glad."], is_private: true)
    expect thread_of(yaa, id) == ["62", "Ayekoo!", "She is glad."]
    expect thread_of(abena, id) == ["Ayekoo!"]
  })
}

test "a spokesperson reads from when they last became one, whatever the clock says" with scenarios {
  (before_naming, after_naming) = (each(0s, -1h), each(0s, -1h))
  play(() => {
    (abena, ama, kwame, _) = usual_four()
    id = announce_through(ama)
    write(abena, id, ["1"])

    // She's a spokesperson throughout, though for another elder.
    change_spokesperson(ama, id, none, :abena, elder: :kwame)
    change_spokesperson(ama, id, :abena, none)
    write(kwame, id, ["2"])
    expect thread_of(abena, id) == ["1", "2"]

    change_spokesperson(ama, id, :abena, none, elder: :kwame)
    write(kwame, id, ["3"])
    move_clock(before_naming)
    change_spokesperson(ama, id, none, :abena)
    move_clock(after_naming)
    write(kwame, id, ["4"])
    expect thread_of(abena, id) == ["4"] and thread_of(ama, id) == numbers(1, 4)

    change_spokesperson(ama, id, :abena, :kwame)
    expect thread_of(kwame, id) == numbers(1, 4)
  })
}

test "a change of spokesperson that's refused changes nothing" with scenarios {
  play(() => {
    (abena, ama, kwame, kojo) = usual_four()
    (id, heard, out) = (announce_through(ama), announce_through(ama), announce_through(ama))
    confirm(abena, heard)
    release(ama, out)
    saved = stored_rows("posts").map(row => row.value)

    for named in [Who.kwame, Who.kwabena, Who.baby] {
      expect change_spokesperson(ama, id, none, named, elder: :kwame) fails e and e.kind is :invalid
    }

    expect change_spokesperson(ama, id, none, :kojo, elder: :efua) fails e and e.kind is :invalid
    expect change_spokesperson(ama, id, none, :kojo) fails e and e.code == "changed_elsewhere"
    expect change_spokesperson(kojo, id, :abena, :kojo) fails e and e.kind is :not_found
    for other in [copy kwame, copy abena] {
      expect change_spokesperson(other, id, none, :kojo, elder: :kwame) fails e
        and e.kind is :forbidden
    }

    for named in [some(Who.kojo), none] {
      expect change_spokesperson(ama, heard, :abena, named) fails e
        and e.message.contains("hasn't heard")
      expect change_spokesperson(ama, out, :abena, named) fails e and e.message.contains("gone out")
    }

    expect stored_rows("posts").map(row => row.value) == saved
  })
}

test "a spokesperson who is named after an edit doesn't see that it was edited" with scenarios {
  play(() => {
    (abena, ama, _, kojo) = usual_four()
    id = announce_through(ama)
    twins = Words { ..birth, headline: "Twins!" }
    _ = ama.send(Server.revising.reword(id, Seen.of(true), Edit.of(birth, twins)))
    change_spokesperson(ama, id, none, :kojo, elder: :kwame)
    expect abena.send(Server.news.one(id)).was_edited
    expect not kojo.send(Server.news.one(id)).was_edited
  })
}

test "a confirmation, an acknowledgment and a replacement that race leave one true story"
    with scenarios {
  play(() => {
    (abena, ama, _, _) = usual_four()
    (akosua, id) = (invited(abena, :akosua), announce_through(ama))
    (elder, seen) = (Who.akosua.id(), Seen.of(birth))
    count = each(2, 3)
    statuses = simulate(only: [], () => tasks.map_index(count, i => match i {
      0 => abena.post_call(Server.news.confirm(id, elder, seen)).status()
      1 => ama.post_call(
        Server.revising.change_spokesperson(id, elder, Seen.of(Who.abena.id()), Who.kojo.id())
      ).status()
      else => akosua.post_call(Server.news.acknowledge(id, seen)).status()
    }))

    // She's either replaced or she confirms, and never both.
    is_replaced = statuses[1] == 200
    expect statuses[..2] == if is_replaced { [404, 200] } else { [200, 400] }
    expect headlines(abena).is_empty() == is_replaced
    shown = ama.send(Server.news.one(id)).elders[0]
    expect (shown.hearing is :heard) == (count == 3 or not is_replaced)
    if count == 2 {
      expect shown.through?.relative.id == if is_replaced { Who.kojo.id() } else { Who.abena.id() }
    } else if is_replaced {
      expect shown.through is none
    }
  })
}

test "a host can replace a spokesperson until the post is out" with scenarios, test_tabs {
  play(() => {
    (_, ama, _, _) = usual_four()
    host = ama.open_tab("/news/{announce_through(ama)}")
    pick_spokesperson(host, "Replace", :ama)
    expect host.texts(css(".elders .badge")) == ["Waiting for Ama Boateng", "Waiting"]
    host.click("Release to the family")
    host.click("Release it")
    expect host.count(css(".elders button")) == 0 and host.is_visible("I have told Akosua Mensah")
  })
}
