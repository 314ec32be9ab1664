// The fields for what a post says.
import editing { Draft }
import ../../src/hosting
import ../../src/post { Words }
import ./layout { Field }

pub view WordsFields(edit words: Draft<Words>) {
  <Field label="Headline" value={edit @words.headline} required autocomplete="off"/>
  <div>
    <label>
      "Message" <textarea class="roomy" value={edit @words.message} required></textarea>
    </label>
  </div>
  <label>
    <input type="checkbox" checked={edit @words.gathering}/> "This invites people to a gathering"
  </label>
  if @words.gathering.is_on() { <GatheringFields words={edit @words}/> }
}

view GatheringFields(edit words: Draft<Words>) {
  live zones = Server.hosting.time_zones()

  <Field label="Where" value={edit @words.gathering.venue} required/>
  <div class="columns when">
    <Field label="Date" type="date" value={edit @words.gathering.day} required/>
    <Field label="Time there" type="time" value={edit @words.gathering.time} required/>
    <label>
      "Time zone"
      <select value={edit @words.gathering.zone_name}>
        for name in (@zones else [@words.gathering.zone_name.text()]).sorted_by(city_of) {
          <option value={name}>{city_of(name)}</option>
        }
      </select>
    </label>
  </div>
}

fn city_of(zone_name: Text) -> Text { (zone_name.cut_last('/').1 else zone_name).replace("_", " ") }
