// Where relatives say whether they're coming to a gathering, and see who else is.
import calls
import locale
import ../../src/gathering { Answer }
import ../../src/news { Story }
import ../../src/receipts { Guest, GuestList }
import ./tapping { elder_taps }

// What someone presses, and the heading that they're then listed under.
table wording(answer: Answer) -> (Str, Str) {
  :coming     => ("I'll be there", "Coming")
  :from_afar  => ("I'll join from afar", "Joining from afar")
  :not_coming => ("I can't come", "Can't come")
}

fn listed_name(guest: Guest) -> Text {
  spokesperson = guest.through else return guest.relative.name
  "{guest.relative.name} (through {spokesperson.name})"
}

pub view Guests(story: Story, list: GuestList, taps: elder_taps) {
  live decision = calls.deciding_on(story.gathers_at)

  <article class="card stack guests">
    <h2>
      if list.is_open { "Will you be there?" } else { "Answers have closed" }
    </h2>
    if list.is_open {
      <div class="row">
        for answer in Answer.all {
          <button
            class.primary={list.my_answer == answer}
            aria-pressed={list.my_answer == answer}
            on.click={await Server.receipts.answer(story.id, @decision.seen, answer)}
          >
            {wording(answer).0}
          </button>
        }
      </div>
      for elder in list.my_elders key elder.relative.id {
        <h3>"Will {elder.relative.distinct_name} be there?"</h3>
        <div class="row">
          for answer in Answer.all {
            <button
              class.primary={elder.answer == answer}
              aria-label="{elder.relative.distinct_name}: {wording(answer).1}"
              aria-pressed={elder.answer == answer}
              on.click={
                taps.check_is_meant(elder.relative, event)
                await Server.receipts.answer_for(
                  story.id, elder.relative.id, @decision.seen, answer,
                )
              }
            >
              {wording(answer).1}
            </button>
          }
        </div>
      }
    }
    if list.guests.is_empty() { <p class="muted">"Nobody has answered."</p> }
    for answer in Answer.all {
      names = list.guests.filter(guest => guest.answer == answer).map(listed_name)
      if not names.is_empty() {
        <p><b>"{wording(answer).1} ({names.size}): "</b>{locale.list(names)}</p>
      }
    }
  </article>
}
