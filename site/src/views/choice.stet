// A question that a meeting has to settle, and its answers.
import ../rules/founders { Founder }
import ../rules/people { Person }
import ../rules/traditions { Tradition }
import ../words/english { listing }
import ./face { Portrait }

pub view Question(words: Str, is_stacked: Bool = false, children: view()) {
  <fieldset class="clash">
    <legend>{words}</legend>
    <div class="options" class.stacked={is_stacked}>children()</div>
  </fieldset>
}

// The answers to one question share a `group`, and each on the page has its own `effect_id`.
// `children` go between the words and the effect.
pub view Answer(
  words: Str,
  tint: Founder,
  group: HtmlName,
  effect_id: HtmlName,
  effect: Str,
  is_costly: Bool,
  is_chosen: Bool,
  is_barred: Bool = false,
  on.choose,
  children: view(),
  ...label,
) {
  <label class="option tint-{tint.name}" ...>
    <input
      type="radio"
      name={group}
      aria-label={words}
      aria-describedby={effect_id}
      checked={is_chosen}
      disabled={is_barred}
      on.change={on.choose()}
    />
    <b>{words}</b>
    children()
    <span id={effect_id} class="effect" class.costly={is_costly}>{effect}</span>
  </label>
}

pub view Supporters(people: [Person], kept: [Tradition]) {
  live names = if people.is_empty() { "nobody" } else { listing(people.map(it => it.name)) }

  <span
    class="supporters"
    role="img"
    aria-label="Cherished by {@names}"
    data-tip="Cherished by {@names}"
  >
    for person in people { <Portrait person={person} mood={person.mood(kept)}/> }
  </span>
}

pub fn toll(drives_out: Int, helps_drive_out: Int = 0) -> Text {
  match (drives_out, helps_drive_out) {
    (0, 0) => "Drives out nobody"
    (_, 0) => "Drives out {drives_out}"
    (0, _) => "Helps drive out {helps_drive_out}"
    else => "Drives out {drives_out}, and helps drive out {helps_drive_out}"
  }
}
