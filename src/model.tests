// Plays generated steps on the real server and on a plain model of NOTES.md. After each, it
// compares whether the step was allowed, what everyone can read, when it reached them, what they're
// told of the elders, and how much mail they've had.
import calls { Edit, Seen }
import server/scenarios { Checkpoint, TestClient, checkpoint, kill, start, wait }
import ./hosting { announce, birth }
import ./main { play }
import ./mensahs { invited, organized, Who }
import ./news { headlines }
import ./post { Hearing, Words }
import ./receipts
import ./recording
import ./replies
import ./revising { Drift }

// Ama writes to Akosua's descendants and their spouses, such as Kojo. Kwame and Akosua
// are the elders, though Akosua isn't in that audience. Adwoa is in it while she's Kwame's wife.
const cast: List<Who> = [:ama, :kwame, :akosua, :kojo, :adwoa]
const elders: List<Who> = [:kwame, :akosua]

type Actor = Int where 0 <= it < 5
type Act = acknowledge | reply | reply_privately | open | reword | readdress | release

// `host` and `elder` are short for `anyone`, and make the steps that are allowed more common.
type Step = host(Act) | elder(is_kwame: Bool) | anyone(Actor, Act) | marry_or_part | crash

data Said { text: Text, is_private: Bool }

data Model {
  words: Words = birth,
  have_heard: Map<Who, Words> = Map(),  // with the words that each heard
  is_released: Bool = false,
  is_adwoa_married: Bool,
  is_adwoa_addressed: Bool,
  replies: List<Said> = [],
  mailed: List<Who> = elders,
  reached_at: Map<Who, Moment>,
}

fn Model.is_held(self) -> Bool { not @is_released and @have_heard.size < elders.size }

fn hears_first(who: Who) -> Bool { who == :ama or elders.has(who) }

fn Model.sees(self, who: Who) -> Bool {
  hears_first(who) or (not @is_held() and (who != :adwoa or @is_adwoa_addressed))
}

fn Model.hearing(self, elder: Who) -> Hearing {
  words = @have_heard.get(elder) else return :not_yet
  if words == @words { :heard } else { :before_edit }
}

fn Model.allows(self, who: Who, act: Act) -> Bool {
  match act {
    :acknowledge => elders.has(who)
    :reply | :open => @sees(who)
    :reply_privately => hears_first(who)
    :reword | :readdress | :release => who == :ama
  }
}

fn Model.apply(edit self, who: Who, act: Act, words: Words) {
  unaware = cast.filter(one => not @sees(one))
  match act {
    :acknowledge => if not @have_heard.has(who) { @have_heard[who] = @words }
    :reply => @replies.push(Said { text: words.message, is_private: @is_held() })
    :reply_privately => @replies.push(Said { text: words.message, is_private: true })
    :open => {}
    :reword => {
      @words = words
      if @is_held() { @mailed.extend(replace(edit @have_heard, Map()).keys()) }
    }
    :readdress => @is_adwoa_addressed = @is_adwoa_married
    :release => @is_released = true
  }

  for reached in unaware.filter(one => @sees(one)) {
    @mailed.push(reached)
    @reached_at[reached] = Clock.now()
  }
}

fn play_act(
  clients: [TestClient],
  id: Text,
  edit model: Model,
  actor: Actor,
  act: Act,
  number: Int,
) {
  (client, who, seen) = (clients[actor], cast[actor], Seen.of(model.words))
  words = Words { headline: "Headline {number}", message: "Message {number}" }
  reply = match act {
    :acknowledge => client.post_call(Server.news.acknowledge(id, seen))
    :reply => client.post_call(Server.replies.add(id, false, words.message))
    :reply_privately => client.post_call(Server.replies.add(id, true, words.message))
    :open => client.post_call(Server.receipts.mark_opened(id))
    :reword => client.post_call(
      Server.revising.reword(id, Seen.of(model.is_held()), Edit.of(model.words, words))
    )
    :readdress => {
      drift = client.send(Server.revising.drift(id)) catch _ { Drift { added: [], dropped: [] } }
      client.post_call(Server.revising.readdress(id, Seen.of(drift)))
    }
    :release => client.post_call(Server.hosting.release(id, seen))
  }

  expect reply.status()
    == if model.allows(who, act) { 200 } else if model.sees(who) { 403 } else { 404 }
  if model.allows(who, act) { model.apply(who, act, words) }
}

fn compare(clients: [TestClient], id: Text, since: Checkpoint, model: Model) {
  wait(5s)  // for the mail, which a crash could repeat if it were still being sent
  for i, who in cast {
    expect since.outgoing_calls("MAIL {who.name}@").size == model.mailed.count(one => one == who)
    expect headlines(clients[i]) == if model.sees(who) { [model.words.headline] } else { [] }
    if model.sees(who) {
      // The model reads the clock just after each step, and steps are five seconds apart.
      reached_at = model.reached_at.get(who) else never
      full = clients[i].send(Server.news.one(id))
      expect reached_at - 1s <= full.story.arrived_at <= reached_at
      expect full.elders.map(elder => elder.hearing)
        == elders
          .filter(elder => hears_first(who) or model.have_heard.has(elder))
          .map(elder => model.hearing(elder))
      expect clients[i].send(Server.replies.list(id, none)).newest.map(shown => shown.text)
        == model.replies
          .filter(said => hears_first(who) or not said.is_private)
          .map(said => said.text)
    }
  }
}

test "the server agrees with a plain model of a post's life" (
  starts_married: Bool,
  steps: [Step; 16],
) with scenarios {
  set_time_limit(2m)
  play(() => {
    abena = organized()
    clients = cast.map(who => invited(abena, who))
    (wife, husband) = (Who.adwoa.id(), Who.kwame.id())
    if not starts_married { abena.send(Server.recording.untie(wife, :spouse, husband)) }
    (since, id) = (checkpoint(), announce(clients[0], elders))
    var model = Model {
      is_adwoa_married: starts_married,
      is_adwoa_addressed: starts_married,
      reached_at: Map.of(cast.filter(hears_first), who => (who, Clock.now())),
    }

    compare(clients, id, since, model)
    for number, step in steps {
      match step {
        :crash => {
          kill()
          start([])
        }
        :marry_or_part => {
          model.is_adwoa_married = not model.is_adwoa_married
          abena.send(
            if model.is_adwoa_married {
              Server.recording.tie(wife, :spouse, husband)
            } else {
              Server.recording.untie(wife, :spouse, husband)
            }
          )
        }
        :host(act) => play_act(clients, id, edit model, 0, act, number)
        :elder(is_kwame) =>
          play_act(clients, id, edit model, if is_kwame { 1 } else { 2 }, :acknowledge, number)
        :anyone(actor, act) => play_act(clients, id, edit model, actor, act, number)
      }

      compare(clients, id, since, model)
    }
  })
}
