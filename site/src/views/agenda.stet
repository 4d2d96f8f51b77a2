// The meetings at which two clubs settle their differences, or one considers a revival.
import icons { Icon }
import ../game
import ../rules/clubs { Club }
import ../rules/customs
import ../rules/deadlock
import ../rules/merger { Side }
import ../rules/merger_meeting { MergerMeeting }
import ../rules/people { Person }
import ../rules/revival_meeting { RevivalMeeting }
import ../rules/traditions { Occasion, Tradition, on_topic }
import ../words/english { capitalized, listing }
import ../words/wording
import ./clash { ClashItem, GivingUp }
import ./custom { TracedCustom }
import ./member { Member }

pub view MergerAgenda(meeting: MergerMeeting) {
  live agenda = meeting.agenda()

  <Proceedings
    title="The {meeting.first.label()} and the {meeting.second.label()}"
    leavers={meeting.leavers()}
    kept={meeting.kept()}
    forecast={forecast(meeting)}
    can_carry={meeting.objection() is none}
  >
    <section>
      <h3>"Matters in dispute"</h3>
      <p class="advice">
        if @agenda.is_empty() {
          "There are none. The Secretary has checked twice."
        } else {
          "The faces show who cares. You may keep both ways on one matter only."
        }
      </p>
      for i, clash in @agenda {
        <ClashItem meeting={meeting} clash={clash} number={i + 1}/>
      }
    </section>
    <section>
      <h3>"The name"</h3>
      <NameChoice meeting={meeting}/>
    </section>
    <section>
      <h3 id="chair-question">"Who takes the chair?"</h3>
      <ChairChoice meeting={meeting}/>
    </section>
    <section class="fusions">
      <h3>"Customs, as they would fuse"</h3>
      for occasion in Occasion.all { <TracedCustom custom={meeting.agreed_custom(occasion)}/> }
    </section>
  </Proceedings>
}

// What every meeting has, around its own business.
view Proceedings(
  title: Str,
  leavers: [Person],
  kept: [Tradition],
  forecast: Str,
  can_carry: Bool,
  children: view(),
) {
  <form class="sheet agenda" on.submit={carry()}>
    <header>
      <p class="eyebrow">"Extraordinary General Meeting, {game.town.year()}"</p>
      <h2 tabindex="-1" autofocus>{title}</h2>
    </header>
    children()
    if not leavers.is_empty() {
      <section>
        <h3>"Reaching for their coats"</h3>
        <ul class="roll">
          for person in leavers { <Member person={person} kept={kept}/> }
        </ul>
      </section>
    }
    <footer>
      <p role="status" class.trouble={not leavers.is_empty()}>{forecast}</p>
      <button type="button" on.click={withdraw()}>"Withdraw"</button>
      <button class="primary" disabled={not can_carry}>
        <Icon name={icons.gavel}/>"Carry the motion"
      </button>
    </footer>
  </form>
}

fn carry() {
  game.carry()
  show_board()
}

fn withdraw() {
  game.clear_desk()
  show_board()
}

// In a narrow window, the board will have been scrolled out of sight.
fn show_board() { Window.scroll_into_view("stage") }

view NameChoice(meeting: MergerMeeting) {
  live used = game.town.used_names()
  live names = Side.all.map(side => merger.society_name(meeting.first, meeting.second, side, @used))

  <div class="names" role="radiogroup" aria-label="The name">
    for i, side in Side.all key side {
      // A club and its own splinter splice the same way round.
      if i > 0 and @names[i] == @names[0] { continue }
      <label>
        <input
          type="radio"
          name="named-after"
          checked={meeting.terms.named_after == side}
          on.change={game.name_after(side)}
        />
        "The {@names[i].label()}"
      </label>
    }
  </div>
}

view ChairChoice(meeting: MergerMeeting) {
  <select
    aria-labelledby="chair-question"
    value={meeting.terms.chair}
    on.change={game.pick_chair(value)}
  >
    <option value="">"Whoever cares most"</option>
    for club in [meeting.first, meeting.second] {
      <optgroup label={club.label()}>
        for person in club.members { <option value="{person.id}">{person.name}</option> }
      </optgroup>
    }
  </select>
}

fn forecast(meeting: MergerMeeting) -> Text {
  if deadlock.is_deadlocked(meeting.first, meeting.second) {
    return "These clubs can't be merged on any terms."
  }

  leaving = meeting.leavers().size
  match meeting.objection() {
    none if leaving == 0 => "All {meeting.attendance().size} would stay."
    none => "{meeting.attendance().size - leaving} would stay, and {leaving} would walk out."
    some(:unsettled(count)) => {
      walkouts = if leaving == 0 { "" } else { " So far, {leaving} would walk out." }
      "{count.with_noun("matter", "matters")} to settle.{walkouts}"
    }
    some(:deserted(side)) => {
      club = if side == :first { meeting.first } else { meeting.second }
      "None of the {club.label()} would stay. Give them something."
    }
    some(:too_many_compromises) => "That is more compromise than the meeting can stand."
    some(:chair_would_leave(person)) => "{person.name} would walk out, and so can't take the chair."
    some(:no_such_chair) => "The motion is out of order."
  }
}

pub view RevivalAgenda(meeting: RevivalMeeting) {
  live is_undecided = meeting.objection() == some(:no_room)
  live interested = meeting.interested()

  <Proceedings
    title="The {meeting.club.label()}, on reviving {wording.keepsake(meeting.plan.revived)}"
    leavers={meeting.leavers()}
    kept={meeting.kept()}
    forecast={revival_forecast(meeting)}
    can_carry={meeting.objection() is none}
  >
    if not meeting.choices().is_empty() {
      <section>
        <h3>"Making room"</h3>
        <p class="advice">
          "The faces show who cares, here and in the clubs that might come home."
        </p>
        <GivingUp meeting={meeting}/>
      </section>
    }
    <section class="reading">
      <h3>"As it would then read"</h3>
      if @is_undecided {
        <p class="advice">"That depends on what is given up."</p>
      } else {
        <Reading revived={meeting.plan.revived} kept={meeting.kept()}/>
      }
    </section>
    <section class="homecomings">
      <h3>"Who would come home"</h3>
      if @interested.is_empty() { <p class="advice">"Nobody in another club cherishes it."</p> }
      for other in @interested {
        <Homecoming meeting={meeting} other={other} is_undecided={@is_undecided}/>
      }
    </section>
  </Proceedings>
}

view Reading(revived: Tradition, kept: [Tradition]) {
  live words = wording.together(revived.topic(), on_topic(kept, revived.topic()))

  match revived.matter {
    :night => <p>"They would meet on "<b>{@words}</b>"."</p>
    :title => <p>"The chair would be called "<b>{@words}</b>"."</p>
    :custom(occasion) => <TracedCustom custom={customs.custom_for(occasion, kept)}/>
  }
}

// Whoever holds out while nothing is given up would do so whatever was.
view Homecoming(meeting: RevivalMeeting, other: Club, is_undecided: Bool) {
  live holdouts = meeting.holdouts(other)

  <div class="homecoming">
    <p>
      <b>"The {other.label()}"</b>
      if not @holdouts.is_empty() {
        verb = if @holdouts.size == 1 { "holds" } else { "hold" }
        " would stay away. {listing(@holdouts.map(it => it.name))} {verb} out."
      } else if is_undecided {
        " might come home. So far, nobody holds out."
      } else {
        " would come home. Nobody holds out."
      }
    </p>
    if not @holdouts.is_empty() {
      <ul class="roll">
        for person in @holdouts { <Member person={person} kept={meeting.kept()}/> }
      </ul>
    }
  </div>
}

fn revival_forecast(meeting: RevivalMeeting) -> Text {
  match meeting.objection() {
    none => {
      coming = meeting.homecomers().sum(it => it.members.size)
      leaving = meeting.leavers().size
      "{capitalized(headcount(coming))} would come home, and {headcount(leaving)} would walk out."
    }
    some(:no_room) => "Something must be given up first."
    some(:deserted) => "None of the {meeting.club.label()} would stay. Give up something else."
    some(:not_lapsed | :cant_be_given_up) => "The motion is out of order."
  }
}

fn headcount(people: Int) -> Text {
  if people == 0 { "nobody" } else { "{people}" }
}
