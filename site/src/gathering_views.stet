// How a gathering is shown to relatives whose clocks disagree.
import icons { Icon }
import locale
import time
import ../../src/gathering { Gathering }
import ../../src/news { Story, Upcoming }
import ./stories

pub view WhenAndWhere(gathering: Gathering, starts_at: Moment?) {
  <div class="gathering">
    <CalendarLeaf day={gathering.day}/>
    <div>
      <p><b>"{locale.date(gathering.day, :full)} at {locale.time(gathering.time)}"</b></p>
      <p class="fact"><Icon name={icons.map_pin}/>{gathering.venue}</p>
      if starts_at is some(start) and locale.moment_at(gathering.day, gathering.time) != start {
        <p class="fact muted">
          <Icon name={icons.globe}/>"{locale.date_time(start)} where you are"
        </p>
      }
    </div>
  </div>
}

pub view ComingUp(gatherings: [Upcoming]) {
  <aside class="card stack coming-up">
    <h2>"Coming up"</h2>
    if gatherings.is_empty() {
      <p class="muted">"The gatherings that you're invited to will be listed here."</p>
    }
    for upcoming in gatherings {
      <a class="name-tag" href="/news/{upcoming.id}">
        <CalendarLeaf day={upcoming.gathering.day}/>
        <span><b>{upcoming.headline}</b><small>{upcoming.gathering.venue}</small></span>
      </a>
    }
  </aside>
}

// What a host is told before they call a gathering off.
pub fn call_off_warning(story: Story) -> Text {
  warning = "Its guests will be mailed that the gathering is called off."
  if not stories.is_held(story) { return warning }
  "{warning} While it's held, that's only the elders and any spokespeople."
}

view CalendarLeaf(day: time.Date) {
  <span class="leaf">
    <span>{locale.month_name(day.month, short: true)}</span><span>"{day.day}"</span>
  </span>
}
