// Someone in the family tree. They needn't have an account: a baby or a late grandfather has none.

// These count up from 1, and aren't used again after someone is removed.
pub type PersonId = Int

// A form shows the message that follows each `where`.
pub type Name = Text
  where not it.is_blank() and it.char_count() <= 100, "Enter a name of up to 100 characters."

pub type Home = Text where it.char_count() <= 100, "Keep this to 100 characters."

// This chooses between words such as mother, father and parent. It also decides who is in an
// abusua, which passes only through a parent who is recorded as female.
pub type Gender = female | male | unstated

pub data Person { name: Name, gender: Gender = :unstated, home: Home = "", is_late: Bool = false }

// A post can outlast the people that it names. Someone who has been `removed` from the tree isn't
// known to be living, so can't be told anything. But they may only have been recorded again, so
// what was said for them stands, which isn't so for someone who is `late`.
pub type Life = living | late | removed

pub fn Person.life(self) -> Life {
  if @is_late { :late } else { :living }
}
