// The family that the tests use. Kojo has married his mother's brother's daughter, so many of them
// are related in two ways. Yaa is only an in-law.
//
//                   Akosua = Kwabena (late)              Yaa
//            ┌─────────────┼─────────────────┐            │
//           Yaw          Kwame = Adwoa      Efua    =    Kofi
//            │                 │             ┌──────┴──────┐
//          Abena              Esi     =     Kojo          Ama = Daniel
//                                                             │
//                                                            Baby
import ./person { Gender, Person, PersonId }
import ./tree { Tree }

pub table Who | full_name: Str | gender: Gender | home: Str {
  akosua | "Akosua Mensah" | :female | "Kumasi"
  kwabena | "Kwabena Mensah" | :male | ""
  kwame | "Kwame Mensah" | :male | "Accra"
  efua | "Efua Owusu" | :female | "London"
  yaw | "Yaw Mensah" | :male | "Toronto"
  adwoa | "Adwoa Mensah" | :female | "Accra"
  kofi | "Kofi Owusu" | :male | "London"
  ama | "Ama Boateng" | :female | "Kumasi"
  kojo | "Kojo Owusu" | :male | "Hamburg"
  esi | "Esi Mensah" | :female | "Hamburg"
  daniel | "Daniel Boateng" | :male | "Kumasi"
  baby | "Baby Boateng" | :unstated | "Kumasi"
  abena | "Abena Mensah" | :female | "New York"
  yaa | "Yaa Owusu" | :female | "Cape Coast"
}

// They're recorded in the order above.
pub fn Who.id(self) -> PersonId { Int(self) + 1 }

pub table Who.parents(self) -> List<Who> {
  :kwame or :efua or :yaw => [:akosua, :kwabena]
  :kofi => [:yaa]
  :ama or :kojo => [:efua, :kofi]
  :esi => [:adwoa, :kwame]
  :abena => [:yaw]
  :baby => [:ama, :daniel]
  else => []
}

pub const couples: List<(Who, Who)> = [
  (:akosua, :kwabena), (:kwame, :adwoa), (:efua, :kofi), (:kojo, :esi), (:ama, :daniel),
]

pub fn Who.person(self) -> Person {
  Person { name: @full_name, gender: @gender, home: @home, is_late: self is :kwabena }
}

pub fn mensah_tree() -> Tree {
  Tree(
    Map.of(Who.all, who => (who.id(), who.person())),
    Who.all.flat_map(child => child.parents().map(parent => (parent.id(), child.id()))),
    couples.map(((one, other)) => (one.id(), other.id())),
  )
}
