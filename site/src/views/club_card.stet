// All about the club that has been picked.
import icons { Icon }
import ../game
import ../rules/clubs { Club }
import ../rules/revival_meeting { Prospect }
import ../words/english { capitalized }
import ../words/wording
import ./badge { Badge }
import ./constitution { Committee, Customs }
import ./emblem { Seal }
import ./member { Member }

// A big club's other lapsed traditions are folded away, so that its committee can be found.
const max_lapsed_shown = 5

pub view ClubCard(club: Club) {
  live prospects = revival_meeting.prospects(club, game.town.clubs_besides(club.id))

  <article class="sheet club-card">
    <header>
      <Badge club={club} town_name={game.town.name} place="card"/>
      <div>
        <h2>"The {club.label()}"</h2>
        <p class="formal">{wording.formal_name(club, game.town.name)}</p>
        <p>"Meets on {wording.nights(club)}."</p>
      </div>
      <button class="ghost icon" aria-label="Close" on.click={game.clear_desk()}>
        <Icon name={icons.x}/>
      </button>
    </header>
    if not game.town.is_settled() {
      <p class="prompt">
        "Now pick a second bubble to propose a merger"
        if @prospects.is_empty() { "." } else { ", or a lapsed tradition to revive." }
      </p>
    }
    if not @prospects.is_empty() {
      shown = min(@prospects.size, max_lapsed_shown)
      <section>
        <h3>"Lapsed traditions"</h3>
        <LapsedList club={club.id} prospects={@prospects[..shown]}/>
        if shown < @prospects.size {
          <details>
            <summary>
              {(@prospects.size - shown).with_noun(
                "more lapsed tradition",
                "more lapsed traditions",
              )}
            </summary>
            <LapsedList club={club.id} prospects={@prospects[shown..]}/>
          </details>
        }
      </section>
    }
    <section>
      <h3>"Customs"</h3>
      <Customs club={club}/>
    </section>
    <section>
      <h3>"Committee"</h3>
      <Committee club={club}/>
    </section>
    <section>
      <h3>"Members, and what they cherish"</h3>
      <ul class="roll">
        for person in club.members { <Member person={person} kept={club.traditions}/> }
      </ul>
    </section>
  </article>
}

view LapsedList(club: Int, prospects: [Prospect]) {
  <ul class="roll">
    for prospect in prospects { <Lapsed club={club} prospect={prospect}/> }
  </ul>
}

view Lapsed(club: Int, prospect: Prospect) {
  live tradition = prospect.tradition
  live keepsake = wording.keepsake(@tradition)
  live admirers = if prospect.admirers == 0 {
    "nobody"
  } else {
    prospect.admirers.with_noun("person", "people")
  }

  <li class="lapsed">
    <Seal founders={[@tradition.founder]}/>
    <span>
      <b>{capitalized(@keepsake)}</b>" "
      <small>
        "From the {@tradition.founder.label()}. Cherished by {@admirers} in other clubs."
      </small>
    </span>
    if not game.town.is_settled() {
      <button aria-label="Revive {@keepsake}" on.click={game.propose_revival(club, @tradition)}>
        "Revive"
      </button>
    }
  </li>
}
