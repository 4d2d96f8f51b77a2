import ./game
import ./views/board { Board }
import ./views/club_card { ClubCard }

view Page() {
  <div class="game" on.keydown.escape={game.clear_desk()}>
    <header>
      <h1>"The Amalgamated Society"</h1>
    </header>
    <main>
      <Board/>
      <aside>
        if game.desk is :club(id) and game.town.club(id) is some(club) { <ClubCard club={club}/> }
      </aside>
    </main>
  </div>
}
