// Where an elder says that they've heard a post, and a spokesperson that they've told theirs.
// While the screen is open, each button keeps its place, even once there's nothing left to press.
import calls
import icons { Icon }
import widgets/toasts
import ../../src/kinship { Relative }
import ../../src/news { FullStory, Story }
import ./stories
import ./tapping { elder_taps }

pub view Acknowledging(full: FullStory, taps: elder_taps) {
  live story = full.story
  var was_asked = @story.needs_my_acknowledgment
  var were_listed = @story.to_tell
  live is_asked = @was_asked or @story.needs_my_acknowledgment
  live listed = Map.of(@were_listed + @story.to_tell, elder => (elder.id, elder)).values()

  fn keep_places() {
    @was_asked = @is_asked
    @were_listed = @listed
  }

  // The keys start each afresh when an edit brings its buttons back, so that those work at once.
  if @is_asked {
    <Acknowledge
      key={@story.needs_my_acknowledgment}
      full={full}
      taps={taps}
      on.press={keep_places()}
    />
  }
  if not @listed.is_empty() {
    <Confirm
      key={@story.to_tell.is_empty()}
      full={full}
      listed={@listed}
      taps={taps}
      on.press={keep_places()}
    />
  }
}

table ElderAdvice | text: Str {
  released        | "It has since been released to the family, but you can still acknowledge it."
  last_to_hear    | "The wider family will see it as soon as you acknowledge it."
  one_of_several  | "The wider family will see it once every named elder has acknowledged it."
  done            | "There's nothing left for you to acknowledge."
}

fn elder_advice(story: Story) -> ElderAdvice {
  if not story.needs_my_acknowledgment { return :done }
  if not stories.is_held(story) { return :released }
  if story.awaited == 1 { :last_to_hear } else { :one_of_several }
}

view Acknowledge(full: FullStory, taps: elder_taps, on.press) {
  live story = full.story
  live decision = calls.deciding_on(@story.words)

  fn acknowledge(click: PointerEvent) {
    taps.check_is_meant(full.reader, click)
    on.press()
    await Server.news.acknowledge(@story.id, @decision.seen)
    toasts.show("Medaase. {@story.writer.name} can see that you've heard.", kind: :success)
  }

  <div class="notice stack acknowledge">
    <h2 class="fact">
      <Icon name={icons.crown}/>"{@story.writer.name} wanted you to hear this first"
    </h2>
    <OneOf texts={ElderAdvice.all.map(it => it.text)} shown={elder_advice(@story).text}/>
    label = "I have heard this news"
    if @story.needs_my_acknowledgment {
      <button class="primary" on.click={await acknowledge(event)}>{label}</button>
    } else {
      <Settled full={full} elder={full.reader} label={label}/>
    }
  </div>
}

table SpokespersonAdvice | text: Str {
  released               | "It has since been released to the family, but you can still tell them and confirm it."
  held                   | "Tell them first, and then confirm it here. That counts as their acknowledgment."
  done                   | "There's nobody left for you to tell."
}

fn spokesperson_advice(story: Story) -> SpokespersonAdvice {
  if story.to_tell.is_empty() { return :done }
  if stories.is_held(story) { :held } else { :released }
}

view Confirm(full: FullStory, listed: [Relative], taps: elder_taps, on.press) {
  live story = full.story
  live decision = calls.deciding_on(@story.words)
  live to_tell = Set.of(@story.to_tell.map(elder => elder.id))

  fn confirm(elder: Relative, click: PointerEvent) {
    taps.check_is_meant(elder, click)
    on.press()
    await Server.news.confirm(@story.id, elder.id, @decision.seen)
    toasts.show("Medaase. {elder.name} is now shown as having heard.", kind: :success)
  }

  <div class="notice stack acknowledge">
    <h2 class="fact"><Icon name={icons.crown}/>"This news is yours to carry"</h2>
    <OneOf
      texts={SpokespersonAdvice.all.map(it => it.text)}
      shown={spokesperson_advice(@story).text}
    />
    for elder in listed {
      label = "I have told {elder.distinct_name}"
      if @to_tell.has(elder.id) {
        <button class="primary wraps" on.click={await confirm(elder, event)}>{label}</button>
      } else {
        <Settled full={full} elder={elder} label={label}/>
      }
    }
  </div>
}

// Takes the room of the longest, so that what's below stays put when another is shown.
view OneOf(texts: [Str], shown: Str) {
  <div class="one-of">
    for i, text in texts key i { <p class.unshown={text != shown}>{text}</p> }
  </div>
}

// Stands where an elder's button was, and takes its room, however many lines its `label` had.
view Settled(full: FullStory, elder: Relative, label: Str) {
  <div class="one-of">
    <span class="button wraps unshown">{label}</span>
    <p class="fact settled">
      if full.elders.any(it => it.addressee.relative.id == elder.id and it.hearing != :not_yet) {
        <Icon name={icons.check}/>"{elder.distinct_name} has heard"
      } else {
        "Nothing to do for {elder.distinct_name}"
      }
    </p>
  </div>
}
