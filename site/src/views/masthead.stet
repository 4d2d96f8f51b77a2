// The title, how the game stands, and the ways to take it back.
import icons { Icon }
import widgets/dialog
import ../game
import ../rules/town { max_mergers }

pub view Masthead() {
  live years_left = max_mergers - game.town.minutes.size

  <header class="masthead">
    <h1>"The Amalgamated Society " <small>"of {game.town.name}"</small></h1>
    <dl>
      <div><dt>"Years left"</dt><dd>{@years_left}</dd></div>
      <div><dt>"Clubs"</dt><dd>{game.town.clubs.size}</dd></div>
      <div>
        <dt>"In the largest"</dt>
        <dd>"{game.town.largest().members.size} of {game.town.census().size}"</dd>
      </div>
    </dl>
    <div class="actions">
      <button disabled={game.town.minutes.is_empty()} on.click={game.rescind()}>
        <Icon name={icons.undo_2}/><span>"Undo a year"</span>
      </button>
      <button on.click={await ask_to_move()}>
        <Icon name={icons.signpost}/><span>"New town"</span>
      </button>
    </div>
  </header>
}

fn ask_to_move() {
  if not game.town.minutes.is_empty() {
    detail = "The minutes of {game.town.name} will be thrown away."
    is_sure = await dialog.confirm(
      "Start again in a new town?",
      detail: detail,
      accept: "Move on",
      decline: "Stay",
    )
    if not is_sure { return }
  }

  game.move_to_new_town()
}
