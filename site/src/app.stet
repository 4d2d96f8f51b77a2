import widgets/tooltips
import ./game
import ./views/agenda { Agenda }
import ./views/board { Board }
import ./views/club_card { ClubCard }

view Page() {
  <div class="game" on.keydown.escape={game.clear_desk()}>
    <header>
      <h1>"The Amalgamated Society"</h1>
    </header>
    <main>
      <Board/>
      <aside>
        if game.meeting is some(meeting) {
          <Agenda meeting={meeting}/>
        } else if game.desk is :club(id) and game.town.club(id) is some(club) {
          <ClubCard club={club}/>
        }
      </aside>
    </main>
    <tooltips.Tooltips/>
  </div>
}
