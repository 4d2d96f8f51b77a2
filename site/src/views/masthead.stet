// The title, how the game stands, and the ways to take it back.
import icons { Icon }
import widgets/dialog
import ../game { Destination }
import ../rules/record { Record }
import ../rules/town { max_years }

pub view Masthead() {
  live years_left = max_years - game.town.minutes.size

  <header class="masthead">
    <div class="place">
      <h1 id="town-name" tabindex="-1">
        "The Amalgamated Society " <small>"of {game.town.name}"</small>
      </h1>
      if not game.is_in_first_town {
        <button class="way-back" on.click={await ask_to_move(:first_town)}>
          <Icon name={icons.house}/>"Back to Much Dwindling"
        </button>
      }
    </div>
    <dl>
      <div><dt>"Years left"</dt><dd>{@years_left}</dd></div>
      <div><dt>"Clubs"</dt><dd>{game.town.clubs.size}</dd></div>
      <div>
        <dt>"In the largest"</dt>
        <dd>"{game.town.largest().members.size} of {game.town.census().size}"</dd>
      </div>
    </dl>
    <div class="actions">
      <button disabled={game.town.minutes.is_empty()} on.click={game.rescind()}>
        <Icon name={icons.undo_2}/><span>"Undo a year"</span>
      </button>
      <button disabled={not game.can_redo} on.click={game.redo()}>
        <Icon name={icons.redo_2}/><span>"Redo a year"</span>
      </button>
      <button on.click={await ask_to_move(:new_town)}>
        <Icon name={icons.signpost}/><span>"New town"</span>
      </button>
    </div>
  </header>
}

fn ask_to_move(destination: Destination) {
  leaving = copy game.so_far
  if not await may_throw_away(leaving, destination) { return }
  game.move_to(destination, leaving)

  // The way back has gone, so it can't keep the focus.
  if destination == :first_town { Window.focus("town-name") }
}

pub fn may_throw_away(record: Record, destination: Destination) -> Bool {
  claim if result and not record.motions.is_empty() { dialog.confirm returned true }

  if record.motions.is_empty() { return true }
  await dialog.confirm(
    question(destination),
    detail: "The minutes of {record.replay().name} will be thrown away.",
    accept: "Move on",
    decline: "Stay",
  )
}

table question(destination: Destination) -> Str {
  :new_town   => "Start again in a new town?"
  :first_town => "Start again in Much Dwindling?"
}
