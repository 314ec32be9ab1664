// Plays generated steps on the real server and on a plain model of NOTES.md. After each, it
// compares whether the step was allowed, what everyone can read, when it reached them, what they're
// told of the elders, and how much mail they've had. The host takes the post down at the end.
import calls { Edit, Seen }
import server/scenarios { Checkpoint, TestClient, checkpoint, kill, start, wait }
import ./helpers/mailboxes { mailbox }
import ./helpers/mensahs { invited, organized, put_record_right, record_passing, Who }
import ./helpers/samples { birth, outdooring }
import ./helpers/steps { announce_through, confirm, headlines, take_down }
import ./hosting
import ./main { play }
import ./news
import ./post { Hearing, Words }
import ./receipts
import ./recording
import ./replies
import ./revising { Drift }

// Ama writes to Akosua's descendants and their spouses, such as Kojo. Kwame and Akosua
// are the elders, though Akosua isn't in that audience. Adwoa is in it while she's Kwame's wife.
// Any of them may be a spokesperson, and one at a time may be recorded as having passed on.
const cast: List<Who> = [:ama, :kwame, :akosua, :kojo, :adwoa]
const elders: List<Who> = [:kwame, :akosua]

type Actor = Int where 0 <= it < 5
type Elder = Int where 0 <= it < 2

type Act =
  | acknowledge
  | reply
  | reply_privately
  | open
  | reword
  | tick_or_untick
  | readdress
  | release
  | confirm(Elder)
  | name(Elder, Actor?)

// The first four are short for `anyone`, and make the steps that are allowed more common.
type Step =
  | host(Act)
  | elder(is_kwame: Bool)
  | naming(Elder, Actor?)
  | spokesperson(Elder)
  | anyone(Actor, Act)
  | marry_or_part
  | record_as_late(Actor?)
  | crash

data Said { text: Text, is_private: Bool }

data Model {
  words: Words,
  have_heard: Map<Who, Words> = Map(),  // with the words that each heard
  is_released: Bool = false,
  is_adwoa_married: Bool,
  unaddressed: List<Who>,
  late: Who? = none,
  replies: List<Said> = [],
  mailed: List<Who> = elders,
  told_it_is_off: List<Who> = [],
  reached_at: Map<Who, Moment>,
  spokespeople: Map<Who, Who> = Map(),  // by elder
  told_by: Map<Who, Who> = Map(),
  replies_missed: Map<Who, Int> = Map(),  // how many there were when each became a spokesperson
}

fn Model.is_held(self) -> Bool { not @is_released and @have_heard.size < elders.size }

fn is_host_or_elder(who: Who) -> Bool { who == :ama or elders.has(who) }

fn Model.hears_first(self, who: Who) -> Bool {
  is_host_or_elder(who) or @spokespeople.values().has(who)
}

fn Model.thread_for(self, who: Who) -> List<Text> {
  var texts = List<Text>()
  for number, said in @replies {
    was_there = @hears_first(who) and number >= (@replies_missed.get(who) else 0)
    if not said.is_private or is_host_or_elder(who) or was_there { texts.push(said.text) }
  }

  texts
}

fn Model.sees(self, who: Who) -> Bool {
  @hears_first(who) or (not @is_held() and not @unaddressed.has(who))
}

fn Model.hearing(self, elder: Who) -> Hearing {
  words = @have_heard.get(elder) else return :not_yet
  if words == @words { :heard } else { :before_edit }
}

fn Model.allows(self, who: Who, act: Act) -> Bool {
  match act {
    :acknowledge => elders.has(who)
    :reply | :open => @sees(who)
    :reply_privately => @hears_first(who)
    :reword | :tick_or_untick | :readdress | :release | :name(_, _) => who == :ama
    :confirm(elder) => @spokespeople.get(elders[elder]) == who
  }
}

// Whether an act makes no sense, though it's theirs to do.
fn Model.is_invalid(self, who: Who, act: Act) -> Bool {
  match act {
    :acknowledge => @late == who
    :confirm(elder) => @late == who or @late == elders[elder]
    :name(elder, named) => not @is_held()
      or @have_heard.has(elders[elder])
      or (named is some(i)
        and (cast[i] == elders[elder] or @late == cast[i] or @late == elders[elder]))
    else => false
  }
}

// The elders for whom they're offered a button.
fn Model.to_tell(self, who: Who) -> List<Who> {
  elders.filter(elder => {
    @spokespeople.get(elder) == who
      and not @have_heard.has(elder)
      and not @is_invalid(who, :confirm(if elder is :kwame { 0 } else { 1 }))
  })
}

fn Model.mail(edit self, people: [Who]) {
  @mailed.extend(people.filter(who => who != :ama and who != @late))
}

fn Model.name(edit self, elder: Who, named: Who?) {
  if named == @spokespeople.get(elder) { return }
  if named is some(who) {
    if not @hears_first(who) {
      @replies_missed[who] = @replies.size
      @reached_at[who] = Clock.now()
    }

    @mail([who])
    @spokespeople[elder] = who
  } else {
    _ = @spokespeople.swap_remove(elder)
  }
}

// Everyone whose turn has come gets one mail when a gathering is added or called off.
fn Model.mail_guests(edit self, is_called_off: Bool) {
  guests = cast.filter(who => who != :ama and who != @late and @sees(who))
  @mailed.extend(guests)
  if is_called_off { @told_it_is_off.extend(guests) }
}

fn Model.apply(edit self, who: Who, act: Act, words: Words) {
  unaware = cast.filter(one => not @sees(one))
  match act {
    :acknowledge => if not @have_heard.has(who) { @have_heard[who] = @words }
    :reply => @replies.push(Said { text: words.message, is_private: @is_held() })
    :reply_privately => @replies.push(Said { text: words.message, is_private: true })
    :open => {}
    :reword => {
      @words = words
      if @is_held() {
        cleared = replace(edit @have_heard, Map()).keys()
        living = cleared.filter(elder => elder != @late)
        @mail(Set.of(living + living.filter_map(elder => @spokespeople.get(elder))).keys())
        @told_by = Map()
      }
    }
    :tick_or_untick => {
      @words = words
      if @is_held() {
        @have_heard = Map()
        @told_by = Map()
      }

      @mail_guests(words.gathering is none)
    }
    :readdress =>
      @unaddressed = cast.filter(one => one == @late or (one is :adwoa and not @is_adwoa_married))
    :release => @is_released = true
    :confirm(elder) => if not @have_heard.has(elders[elder]) {
      @have_heard[elders[elder]] = @words
      @told_by[elders[elder]] = who
    }
    :name(elder, named) => return @name(elders[elder], named.map(i => cast[i]))
  }

  for reached in unaware.filter(one => @sees(one)) {
    @mail([reached])
    @reached_at[reached] = Clock.now()
  }
}

fn play_act(
  clients: [TestClient],
  id: Text,
  edit model: Model,
  actor: Actor,
  act: Act,
  number: Int,
) {
  (client, who, seen) = (clients[actor], cast[actor], Seen.of(model.words))
  has_gathering = (model.words.gathering is not none) != (act is :tick_or_untick)
  gathering = if has_gathering { outdooring("2030-01-01").gathering } else { none }
  words = Words { headline: "Headline {number}", message: "Message {number}", gathering }
  reply = match act {
    :acknowledge => client.post_call(Server.news.acknowledge(id, seen))
    :reply => client.post_call(Server.replies.add(id, false, words.message))
    :reply_privately => client.post_call(Server.replies.add(id, true, words.message))
    :open => client.post_call(Server.receipts.mark_opened(id))
    :reword | :tick_or_untick => client.post_call(
      Server.revising.reword(id, Seen.of(model.is_held()), Edit.of(model.words, words))
    )
    :readdress => {
      drift = client.send(Server.revising.drift(id)) catch _ { Drift { added: [], dropped: [] } }
      client.post_call(Server.revising.readdress(id, Seen.of(drift)))
    }
    :release => client.post_call(Server.hosting.release(id, seen))
    :confirm(elder) => client.post_call(Server.news.confirm(id, elders[elder].id(), seen))
    :name(elder, named) => {
      current = Seen.of(model.spokespeople.get(elders[elder])?.id())
      client.post_call(
        Server.revising.change_spokesperson(
          id,
          elders[elder].id(),
          current,
          named.map(i => cast[i].id()),
        )
      )
    }
  }

  expect reply.status()
    == if not model.sees(who) {
      404
    } else if not model.allows(who, act) {
      403
    } else if model.is_invalid(who, act) {
      400
    } else {
      200
    }

  if reply.status() == 200 { model.apply(who, act, words) }
}

fn compare_mail(since: Checkpoint, model: Model) {
  wait(5s)  // for the mail, which a crash could repeat if it were still being sent
  for who in cast {
    sent = mailbox(since, who)
    expect sent.size == model.mailed.count(one => one == who)
    expect sent.count(mail => mail.contains("called off"))
      == model.told_it_is_off.count(one => one == who)
  }
}

fn compare(clients: [TestClient], id: Text, since: Checkpoint, model: Model) {
  compare_mail(since, model)
  for i, who in cast {
    expect headlines(clients[i]) == if model.sees(who) { [model.words.headline] } else { [] }
    if model.sees(who) {
      // The model reads the clock just after each step, and steps are five seconds apart.
      reached_at = model.reached_at.get(who) else never
      full = clients[i].send(Server.news.one(id))
      expect reached_at - 1s <= full.story.arrived_at <= reached_at
      expect full.story.needs_my_acknowledgment
        == (elders.has(who) and not model.have_heard.has(who) and who != model.late)
      expect full.story.to_tell.map(it => it.id).sorted()
        == model.to_tell(who).map(it => it.id()).sorted()
      listed = elders.filter(elder => model.hears_first(who) or model.have_heard.has(elder))
      expect full.elders.map(elder => elder.hearing) == listed.map(elder => model.hearing(elder))
      expect full.elders.map(elder => elder.through?.relative.id) == listed.map(elder => {
        (if model.have_heard.has(elder) { model.told_by } else { model.spokespeople }).get(elder)
          ?.id()
      })

      expect clients[i].send(Server.replies.list(id, none)).newest.map(shown => shown.text)
        == model.thread_for(who)
    }
  }
}

test "the server agrees with a plain model of a post's life" (
  starts_married: Bool,
  starts_with_kojo_named: Bool,
  starts_with_gathering: Bool,
  steps: [Step; 24],
) with scenarios {
  set_time_limit(2m)
  play(() => {
    abena = organized()
    clients = cast.map(who => invited(abena, who))
    (wife, husband) = (Who.adwoa.id(), Who.kwame.id())
    if not starts_married { abena.send(Server.recording.untie(wife, :spouse, husband)) }
    pairs: List<(Who, Who)> = if starts_with_kojo_named { [(:akosua, :kojo)] } else { [] }
    words = if starts_with_gathering { outdooring("2030-01-01") } else { birth }
    (since, id) = (checkpoint(), announce_through(clients[0], pairs, elders, words))
    var model = Model {
      words,
      is_adwoa_married: starts_married,
      unaddressed: if starts_married { [] } else { [:adwoa] },
      reached_at: Map.of(cast.filter(is_host_or_elder), who => (who, Clock.now())),
    }

    for (elder, named) in pairs { model.name(elder, named) }
    compare(clients, id, since, model)
    for number, step in steps {
      before_step = checkpoint()
      match step {
        :crash => {
          kill()
          start([])
        }
        :marry_or_part => {
          model.is_adwoa_married = not model.is_adwoa_married
          abena.send(
            if model.is_adwoa_married {
              Server.recording.tie(wife, :spouse, husband)
            } else {
              Server.recording.untie(wife, :spouse, husband)
            }
          )
        }
        :record_as_late(actor) => {
          if model.late is some(who) { put_record_right(abena, who) }
          model.late = actor.map(i => cast[i])
          if model.late is some(who) { record_passing(abena, who) }
        }
        :host(act) => play_act(clients, id, edit model, 0, act, number)
        :elder(is_kwame) =>
          play_act(clients, id, edit model, if is_kwame { 1 } else { 2 }, :acknowledge, number)
        :naming(elder, named) => play_act(clients, id, edit model, 0, :name(elder, named), number)
        :spokesperson(elder) => {
          actor = cast.find(model.spokespeople.get(elders[elder]) else Who.kojo) else never
          play_act(clients, id, edit model, Actor.of(actor) else never, :confirm(elder), number)
        }
        :anyone(actor, act) => play_act(clients, id, edit model, actor, act, number)
      }

      compare(clients, id, since, model)
      for who in cast.filter(one => model.to_tell(one).is_empty()) {
        expect not mailbox(before_step, who).any(it => it.contains("Please tell"))
      }
    }

    take_down(clients[0], id, model.words)
    if model.words.gathering is not none { model.mail_guests(true) }
    compare_mail(since, model)
  })
}
