// The fields that several forms share, and the advice for a sighting that's filled in wrongly.
import widgets/combobox { Combobox }
import ../rules/names
import ../rules/phrases
import ../rules/sightings { Sign }
import ../store
import ./tags { CowTag }

const most_suggestions = 8

pub type Mistake = no_watcher | no_calf | no_cow | bad_time

pub table advice(mistake: Mistake) -> Str {
  :no_watcher => "Enter the watcher’s name, beginning with a letter and with no colon."
  :no_calf    => "Enter the calf’s number, from 1 to 9999."
  :no_cow     => "Enter the cow’s tag, in letters and digits."
  :bad_time   => "Write the time as 22:14, or leave it blank for now."
}

fn may_begin(tag: Str, start: Str) -> Bool {
  tag.starts_with(start) or names.cow_key(tag).starts_with(names.cow_key(start))
}

// A field for a cow's tag, which suggests the known cows and says whose she is.
pub view CowField(label: Str, text: Str, on.change: Text) {
  live known = store.current.cows()
  live cow = names.read_cow(text).map(it => store.current.spell(it))
  live matches = @known.filter(tag => @cow is some(start) and may_begin(tag, start))
  live is_known = @cow is some(tag) and @known.has(tag)
  live offered = if @is_known { [] } else { @matches[..min(@matches.size, most_suggestions)] }

  <div class="cow-field">
    <label>
      {label}
      <Combobox
        text={text}
        options={@offered}
        no_options=""
        autocapitalize="characters"
        on.input={on.change(value)}
        on.pick={on.change(value)}
      >
        view row(tag) {
          <CowTag cow={tag}/> " {phrases.about_cow(store.current, tag)}"
        }
      </Combobox>
    </label>
    <small class="muted">
      if @cow is some(tag) {
        if @is_known {
          {phrases.about_cow(store.current, tag)}
        } else {
          "A cow that’s new to this marking"
        }
      } else if text.is_blank() {
        "Letters and digits, such as S4"
      } else {
        "A tag has up to {names.longest_tag} letters and digits, and isn’t a word such as “near”."
      }
    </small>
  </div>
}

pub view SignChoice(edit sign: Sign) {
  <fieldset>
    <legend>"What was the calf doing?"</legend>
    for choice in Sign.all {
      <label>
        <input type="radio" name="sign" checked={@sign == choice} on.change={@sign = choice}/>
        "{choice.label} (weight {choice.weight})"
      </label>
    }
  </fieldset>
}
