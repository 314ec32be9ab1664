// A spokesperson carries news to an elder. Ama hosts, to Akosua's descendants and their spouses.
import calls { Seen }
import server/scenarios { TestClient }
import ./hosting { Address, address, birth }
import ./main { play }
import ./mensahs { invited, organized, Who }
import ./news { headlines }
import ./post { Words }
import ./receipts
import ./recording { Details }

// Each pair is an elder and then their spokesperson.
pub fn announce_through(
  host: TestClient,
  pairs: [(Who, Who)] = [(:akosua, :abena)],
  elders: [Who] = [:akosua, :kwame],
  words: Words = birth,
) -> Text {
  spokespeople = Map.of(pairs, ((elder, spokesperson)) => (elder.id(), spokesperson.id()))
  host.send(Server.hosting.publish(Address { ..address(host, elders), spokespeople }, words))
}

// Abena, who is the organizer, and then Ama, Kwame and Kojo.
pub fn usual_four() -> (TestClient, TestClient, TestClient, TestClient) {
  abena = organized()
  (copy abena, invited(abena, :ama), invited(abena, :kwame), invited(abena, :kojo))
}

pub fn record_passing(organizer: TestClient, who: Who) {
  living = Details(who.person())
  late = Details { ..living, is_late: true }
  _ = organizer.send(Server.recording.change_person(who.id(), calls.Edit.of(living, late)))
}

test "a spokesperson sees a post at once, and keeps it, even from outside its audience"
    with scenarios {
  play(() => {
    (abena, ama, _, kojo) = usual_four()
    yaa = invited(abena, :yaa)
    id = announce_through(ama, [(:akosua, :yaa)])
    expect headlines(yaa) == ["A girl!"] and headlines(kojo) == [] and headlines(abena) == []
    ama.send(Server.hosting.release(id, Seen.of(birth)))
    expect headlines(yaa) == ["A girl!"] and headlines(kojo) == ["A girl!"]
  })
}

test "news isn't sent with a spokesperson who couldn't carry it" with scenarios {
  play(() => {
    (abena, ama, _, _) = usual_four()
    record_passing(abena, :kojo)
    refusals: List<(Who, Who, Text)> = [
      (:kwame, :kwame, "Kwame Mensah can't be their own spokesperson."),
      (:akosua, :kwabena, "Kwabena Mensah has passed on."),
      (:akosua, :kojo, "Kojo Owusu has passed on."),
      (:akosua, :baby, "Baby Boateng has no account, so can't be a spokesperson."),
      (:efua, :abena, "Only an elder can have a spokesperson."),
    ]

    for (elder, spokesperson, why) in refusals {
      expect announce_through(ama, [(elder, spokesperson)]) fails e and e.message == why
    }

    expect headlines(ama) == []
  })
}

test "the host's list of who has opened a post has each spokesperson once" with scenarios {
  play(() => {
    (abena, ama, _, _) = usual_four()
    _ = invited(abena, :yaa)
    pairs: List<(Who, Who)> = [
      (:akosua, :yaa), (:efua, :yaa), (:yaw, :kwame), (:kofi, :abena), (:kwame, :ama),
    ]
    id = announce_through(ama, pairs, pairs.map(pair => pair.0))
    listed = ama.send(Server.receipts.deliveries(id)).map(it => it.addressee.relative.id)
    expect listed.sorted() == Who.all.filter(who => who is not :ama | :kwabena).map(who => who.id())
  })
}
