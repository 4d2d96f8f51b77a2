// The meeting at which two clubs settle their differences.
import icons { Icon }
import ../game
import ../rules/meeting { Meeting }
import ../rules/merger { Side }
import ../rules/traditions { Occasion }
import ./clash { ClashItem }
import ./custom { TracedCustom }
import ./member { Member }

pub view Agenda(meeting: Meeting) {
  live agenda = meeting.agenda()
  live kept = meeting.kept()
  live leavers = meeting.leavers()

  <form class="sheet agenda" on.submit={carry()}>
    <header>
      <p class="eyebrow">"Extraordinary General Meeting, {game.town.year()}"</p>
      <h2 tabindex="-1" autofocus>
        "The {meeting.first.label()} and the {meeting.second.label()}"
      </h2>
    </header>
    <section>
      <h3>"Matters in dispute"</h3>
      <p class="advice">
        if @agenda.is_empty() {
          "There are none. The Secretary has checked twice."
        } else {
          "The faces show who cares. You may keep both ways on one matter only."
        }
      </p>
      for i, clash in @agenda {
        <ClashItem meeting={meeting} clash={clash} number={i + 1}/>
      }
    </section>
    <section>
      <h3>"The name"</h3>
      <NameChoice meeting={meeting}/>
    </section>
    <section class="fusions">
      <h3>"Customs, as they would fuse"</h3>
      for occasion in Occasion.all { <TracedCustom custom={meeting.agreed_custom(occasion)}/> }
    </section>
    if not @leavers.is_empty() {
      <section>
        <h3>"Reaching for their coats"</h3>
        <ul class="roll">
          for person in @leavers { <Member person={person} kept={@kept}/> }
        </ul>
      </section>
    }
    <footer>
      <p role="status" class.trouble={not @leavers.is_empty()}>{forecast(meeting)}</p>
      <button type="button" on.click={withdraw()}>"Withdraw"</button>
      <button class="primary" disabled={meeting.objection() is not none}>
        <Icon name={icons.gavel}/>"Carry the motion"
      </button>
    </footer>
  </form>
}

fn carry() {
  game.carry()
  show_board()
}

fn withdraw() {
  game.clear_desk()
  show_board()
}

// In a narrow window, the board will have been scrolled out of sight.
fn show_board() { Window.scroll_into_view("stage") }

view NameChoice(meeting: Meeting) {
  live used = game.town.used_names()
  live names = Side.all.map(side => merger.society_name(meeting.first, meeting.second, side, @used))

  <div class="names" role="radiogroup" aria-label="The name">
    for i, side in Side.all key side {
      // A club and its own splinter splice the same way round.
      if i > 0 and @names[i] == @names[0] { continue }
      <label>
        <input
          type="radio"
          name="named-after"
          checked={meeting.terms.named_after == side}
          on.change={game.name_after(side)}
        />
        "The {@names[i].label()}"
      </label>
    }
  </div>
}

fn forecast(meeting: Meeting) -> Text {
  leaving = meeting.leavers().size
  match meeting.objection() {
    none if leaving == 0 => "All {meeting.attendance().size} would stay."
    none => "{meeting.attendance().size - leaving} would stay, and {leaving} would walk out."
    some(:unsettled(count)) => {
      walkouts = if leaving == 0 { "" } else { " So far, {leaving} would walk out." }
      "{count.with_noun("matter", "matters")} to settle.{walkouts}"
    }
    some(:deserted(side)) => {
      club = if side == :first { meeting.first } else { meeting.second }
      "None of the {club.label()} would stay. Give them something."
    }
    some(:too_many_compromises) => "That is more compromise than the meeting can stand."
  }
}
