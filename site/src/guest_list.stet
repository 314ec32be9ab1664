// Where relatives say whether they're coming to a gathering, and see who else is.
import calls
import locale
import ../../src/gathering { Answer }
import ../../src/news { Story }
import ../../src/receipts { GuestList }

// What someone presses, and the heading that they're then listed under.
table wording(answer: Answer) -> (Str, Str) {
  :coming     => ("I'll be there", "Coming")
  :from_afar  => ("I'll join from afar", "Joining from afar")
  :not_coming => ("I can't come", "Can't come")
}

pub view Guests(story: Story, list: GuestList) {
  live decision = calls.deciding_on(story.gathers_at)

  <article class="card stack guests">
    <h2>
      if list.is_open { "Will you be there?" } else { "Answers have closed" }
    </h2>
    if list.is_open {
      <div class="row">
        for answer in Answer.all {
          <button
            class.primary={list.my_answer == answer}
            aria-pressed={list.my_answer == answer}
            on.click={await Server.receipts.answer(story.id, @decision.seen, answer)}
          >
            {wording(answer).0}
          </button>
        }
      </div>
    }
    if list.guests.is_empty() { <p class="muted">"Nobody has answered."</p> }
    for answer in Answer.all {
      names = list.guests.filter(guest => guest.answer == answer).map(guest => guest.relative.name)
      if not names.is_empty() {
        <p><b>"{wording(answer).1} ({names.size}): "</b>{locale.list(names)}</p>
      }
    }
  </article>
}
