// What people do with a post, by the calls that the page would make.
import calls { Edit, Seen }
import server/scenarios { TestClient }
import ../gathering { Answer }
import ../hosting { Address, Groups }
import ../news
import ../person { PersonId }
import ../post { Message, Words }
import ../receipts
import ../replies
import ../revising
import ./mensahs { Who }
import ./samples { birth, next_week }

// ## The host

// These groups, as this host's preview shows them.
pub fn address_to(host: TestClient, groups: Groups, elders: [PersonId]) -> Address {
  previewed = host.send(Server.hosting.preview(groups, elders)).readers.map(it => it.relative.id)
  Address { groups, previewed, elders }
}

// Akosua's descendants and their spouses.
pub fn address(host: TestClient, elders: [Who]) -> Address {
  address_to(
    host,
    [:around(:descendants_and_spouses, Who.akosua.id())],
    elders.map(elder => elder.id()),
  )
}

pub fn announce(host: TestClient, elders: [Who], words: Words = birth) -> Text {
  host.send(Server.hosting.publish(address(host, elders), words))
}

// Each pair is an elder and then their spokesperson.
pub fn announce_through(
  host: TestClient,
  pairs: [(Who, Who)] = [(:akosua, :abena)],
  elders: [Who] = [:akosua, :kwame],
  words: Words = birth,
) -> Text {
  spokespeople = Map.of(pairs, ((elder, spokesperson)) => (elder.id(), spokesperson.id()))
  host.send(Server.hosting.publish(Address { ..address(host, elders), spokespeople }, words))
}

pub fn edit_to(host: TestClient, id: Text, words: Words) {
  story = host.send(Server.news.one(id)).story
  _ = host.send(Server.revising.reword(id, Seen.of(story.awaited > 0), Edit.of(story.words, words)))
}

pub fn update_readers(host: TestClient, id: Text) {
  host.send(Server.revising.readdress(id, Seen.of(host.send(Server.revising.drift(id)))))
}

pub fn release(host: TestClient, id: Text, words: Words = birth) {
  host.send(Server.hosting.release(id, Seen.of(words)))
}

pub fn take_down(host: TestClient, id: Text, words: Words = birth) {
  host.send(Server.hosting.take_down(id, Seen.of(words)))
}

// `from` is the spokesperson whom the host was shown.
pub fn change_spokesperson(host: TestClient, id: Text, from: Who?, to: Who?, elder: Who = :akosua) {
  host.send(Server.revising.change_spokesperson(id, elder.id(), Seen.of(from?.id()), to?.id()))
}

// ## Everyone else

pub fn acknowledge(elder: TestClient, id: Text, words: Words = birth) {
  elder.send(Server.news.acknowledge(id, Seen.of(words)))
}

pub fn confirm(spokesperson: TestClient, id: Text, elder: Who = :akosua, words: Words = birth) {
  spokesperson.send(Server.news.confirm(id, elder.id(), Seen.of(words)))
}

// The post's gathering is that of `next_week`.
pub fn answer_for(
  spokesperson: TestClient,
  id: Text,
  elder: Who = :akosua,
  choice: Answer = :coming,
) {
  start = Seen.of(next_week().gathers_at())
  spokesperson.send(Server.receipts.answer_for(id, elder.id(), start, choice))
}

pub fn write(writer: TestClient, id: Text, texts: [Text], is_private: Bool = false) {
  for text in texts {
    writer.send(Server.replies.add(id, is_private, Message.of(text) else never))
  }
}

pub fn headlines(reader: TestClient) -> List<Text> {
  reader.send(Server.news.feed("", 1)).stories.map(story => story.words.headline)
}
