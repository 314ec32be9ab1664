// The fields for what a post says.
import editing { Draft }
import ../../src/post { Words }
import ./layout { Field }

pub view WordsFields(edit words: Draft<Words>) {
  <Field label="Headline" value={edit @words.headline} required autocomplete="off"/>
  <div>
    <label>
      "Message" <textarea class="roomy" value={edit @words.message} required></textarea>
    </label>
  </div>
}
