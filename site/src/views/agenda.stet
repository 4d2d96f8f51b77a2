// What every meeting has, around its own business: a heading, those who would walk out, a forecast
// and the vote.
import icons { Icon }
import ../game
import ../rules/people { Person }
import ../rules/traditions { Tradition }
import ./member { Member }

pub view Agenda(
  title: Str,
  leavers: [Person],
  kept: [Tradition],
  forecast: Str,
  can_carry: Bool,
  children: view(),
) {
  <form class="sheet agenda" on.submit={carry()}>
    <header>
      <p class="eyebrow">"Extraordinary General Meeting, {game.town.year()}"</p>
      <h2 tabindex="-1" autofocus>{title}</h2>
    </header>
    children()
    if not leavers.is_empty() {
      <section>
        <h3>"Reaching for their coats"</h3>
        <ul class="roll">
          for person in leavers { <Member person={person} kept={kept}/> }
        </ul>
      </section>
    }
    <footer>
      <p role="status" class.trouble={not leavers.is_empty()}>{forecast}</p>
      <button type="button" on.click={withdraw()}>"Withdraw"</button>
      <button class="primary" disabled={not can_carry}>
        <Icon name={icons.gavel}/>"Carry the motion"
      </button>
    </footer>
  </form>
}

fn carry() {
  game.carry()
  show_board()
}

fn withdraw() {
  game.clear_desk()
  show_board()
}

// In a narrow window, the board will have been scrolled out of sight.
fn show_board() { Window.scroll_into_view("stage") }
