import widgets/dialog
import widgets/tooltips
import ./game
import ./views/agenda { Agenda }
import ./views/board { Board }
import ./views/club_card { ClubCard }
import ./views/masthead { Masthead }
import ./views/minute_book { MinuteBook }

view Page() {
  <div class="game" on.keydown.escape={game.clear_desk()}>
    <Masthead/>
    <main>
      <Board/>
      <Desk/>
    </main>
    <tooltips.Tooltips/>
    <dialog.ConfirmDialog/>
  </div>
}

// Each sheet has an element of its own to scroll in, so that it's always opened at its top.
view Desk() {
  if game.meeting is some(meeting) {
    <aside aria-label="The meeting"><Agenda meeting={meeting}/></aside>
  } else if game.desk is :club(id) and game.town.club(id) is some(club) {
    <aside aria-label="The club" key={id}><ClubCard club={club}/></aside>
  } else {
    <aside aria-label="The minute book" tabindex="0"><MinuteBook/></aside>
  }
}
