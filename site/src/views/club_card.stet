// All about the club that has been picked.
import icons { Icon }
import ../game
import ../rules/clubs { Club }
import ../words/wording
import ./badge { Badge }
import ./constitution { Committee, Customs }
import ./member { Member }

pub view ClubCard(club: Club) {
  <article class="sheet club-card">
    <header>
      <Badge club={club} town_name={game.town.name} place="card"/>
      <div>
        <h2>"The {club.label()}"</h2>
        <p class="formal">{wording.formal_name(club, game.town.name)}</p>
        <p>"Meets on {wording.nights(club)}."</p>
      </div>
      <button class="ghost icon" aria-label="Close" on.click={game.clear_desk()}>
        <Icon name={icons.x}/>
      </button>
    </header>
    if not game.town.is_settled() {
      <p class="prompt">"Now pick a second bubble to propose a merger."</p>
    }
    <section>
      <h3>"Customs"</h3>
      <Customs club={club}/>
    </section>
    <section>
      <h3>"Committee"</h3>
      <Committee club={club}/>
    </section>
    <section>
      <h3>"Members, and what they cherish"</h3>
      <ul class="roll">
        for person in club.members { <Member person={person} kept={club.traditions}/> }
      </ul>
    </section>
  </article>
}
