// The family that the tests use. Kojo has married his mother's brother's daughter, so many of them
// are related in two ways. Yaa is only an in-law.
//
//                   Akosua = Kwabena (late)              Yaa
//            ┌─────────────┼─────────────────┐            │
//           Yaw          Kwame = Adwoa      Efua    =    Kofi
//            │                 │             ┌──────┴──────┐
//          Abena              Esi     =     Kojo          Ama = Daniel
//                                                             │
//                                                            Baby
import calls { Edit, Seen }
import server/scenarios { TestClient, anonymous, as_user, checkpoint }
import ../account
import ../membership
import ../person { Gender, Person, PersonId }
import ../recording { Details }
import ../reset
import ../tree { Tree }
import ./mailboxes { mailed_code }

pub table Who | full_name: Str   | gender: Gender | home: Str {
  akosua      | "Akosua Mensah"  | :female        | "Kumasi"
  kwabena     | "Kwabena Mensah" | :male          | ""
  kwame       | "Kwame Mensah"   | :male          | "Accra"
  efua        | "Efua Owusu"     | :female        | "London"
  yaw         | "Yaw Mensah"     | :male          | "Toronto"
  adwoa       | "Adwoa Mensah"   | :female        | "Accra"
  kofi        | "Kofi Owusu"     | :male          | "London"
  ama         | "Ama Boateng"    | :female        | "Kumasi"
  kojo        | "Kojo Owusu"     | :male          | "Hamburg"
  esi         | "Esi Mensah"     | :female        | "Hamburg"
  daniel      | "Daniel Boateng" | :male          | "Kumasi"
  baby        | "Baby Boateng"   | :unstated      | "Kumasi"
  abena       | "Abena Mensah"   | :female        | "New York"
  yaa         | "Yaa Owusu"      | :female        | "Cape Coast"
}

// They're recorded in the order above.
pub fn Who.id(self) -> PersonId { Int(self) + 1 }

pub table Who.parents(self) -> List<Who> {
  :kwame or :efua or :yaw => [:akosua, :kwabena]
  :kofi                   => [:yaa]
  :ama or :kojo           => [:efua, :kofi]
  :esi                    => [:adwoa, :kwame]
  :abena                  => [:yaw]
  :baby                   => [:ama, :daniel]
  else                    => []
}

pub const couples: List<(Who, Who)> = [
  (:akosua, :kwabena), (:kwame, :adwoa), (:efua, :kofi), (:kojo, :esi), (:ama, :daniel),
]

pub fn Who.person(self) -> Person {
  Person { name: @full_name, gender: @gender, home: @home, is_late: self is :kwabena }
}

pub fn mensah_tree() -> Tree {
  Tree(
    Map.of(Who.all, who => (who.id(), who.person())),
    Who.all.flat_map(child => child.parents().map(parent => (parent.id(), child.id()))),
    couples.map(((one, other)) => (one.id(), other.id())),
  )
}

// Records the family on the server, and returns its organizer, Abena.
pub fn organized() -> TestClient {
  abena = signed_in("admin")
  for who in Who.all {
    _ = abena.send(Server.recording.add_person(Details(who.person())))
  }

  for child in Who.all {
    for parent in child.parents() {
      abena.send(Server.recording.tie(child.id(), :parent, parent.id()))
    }
  }

  for (one, other) in couples {
    abena.send(Server.recording.tie(one.id(), :spouse, other.id()))
  }

  abena.send(Server.membership.take_place(Who.abena.id()))
  abena
}

// Invites one of them, who accepts and signs in.
pub fn invited(organizer: TestClient, who: Who) -> TestClient {
  invited_as(organizer, who.id(), who.name)
}

pub fn invited_as(organizer: TestClient, id: PersonId, name: Str) -> TestClient {
  since = checkpoint()
  organizer.send(Server.membership.invite(id, "{name}@example.com"))
  anonymous().send(Server.reset.set_password(mailed_code(name, since), "a-password"))
  signed_in(name)
}

// The settings in `play` add an organizer, who is `signed_in("admin")`.
pub fn signed_in(name: Str) -> TestClient {
  signing_in = Server.account.sign_in("{name}@example.com", "a-password")
  as_user(name).with_login(anonymous().post_call(signing_in))
}

// Abena, who is the organizer, and then Ama, Kwame and Kojo.
pub fn usual_four() -> (TestClient, TestClient, TestClient, TestClient) {
  abena = organized()
  (copy abena, invited(abena, :ama), invited(abena, :kwame), invited(abena, :kojo))
}

// Those who get Ama's news for Akosua's descendants and their spouses, apart from Baby.
pub const the_nine: List<Who> = [:kwame, :efua, :yaw, :adwoa, :kofi, :kojo, :esi, :daniel, :abena]

// Everyone who is living has joined, apart from Akosua and Baby.
pub type Clients { joined: Map<Who, TestClient> }

pub fn Clients.new() -> Clients {
  abena = organized()
  Clients {
    joined: Map.of(the_nine + [Who.ama, Who.yaa], who => {
      (who, if who is :abena { copy abena } else { invited(abena, who) })
    }),
  }
}

pub fn Clients.of(self, who: Who) -> TestClient { @joined.get(who) else never }

// ## What the organizer records

pub fn record_passing(organizer: TestClient, who: Who) {
  living = Details(who.person())
  late = Details { ..living, is_late: true }
  _ = organizer.send(Server.recording.change_person(who.id(), Edit.of(living, late)))
}

pub fn put_record_right(organizer: TestClient, who: Who) {
  living = Details(who.person())
  late = Details { ..living, is_late: true }
  _ = organizer.send(Server.recording.change_person(who.id(), Edit.of(late, living)))
}

pub fn remove_from_tree(organizer: TestClient, who: Who) {
  organizer.send(Server.recording.remove_person(who.id(), Seen.of(Details(who.person()))))
}

pub fn account_id(organizer: TestClient, who: Who) -> Text {
  organizer.send(Server.membership.list()).first_where(it => it.place == who.id())?.id else never
}

pub fn disable(organizer: TestClient, who: Who) {
  organizer.send(Server.membership.set_disabled(account_id(organizer, who), true))
}
