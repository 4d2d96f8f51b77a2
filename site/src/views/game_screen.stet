// The screen on which the game is played.
import widgets/dialog
import widgets/tabs
import widgets/toasts
import widgets/tooltips
import ../game
import ./board { Board }
import ./club_card { ClubCard }
import ./family_tree { ThreadFinder }
import ./masthead { Masthead }
import ./merger_agenda { MergerAgenda }
import ./minute_book { MinuteBook }
import ./register { Register }
import ./revival_agenda { RevivalAgenda }

pub view GameScreen() {
  <div class="game" on.keydown.escape={if not event.in_text_field { game.clear_desk() }}>
    <Masthead/>
    <DamageNotice/>
    <main>
      <Outlooks/>
      <Desk/>
    </main>
    <tooltips.Tooltips/>
    <toasts.ToastList/>
    <dialog.ConfirmDialog/>
  </div>
}

// The element is always there, so that a screen reader hears of damage that's done later.
view DamageNotice() {
  <div class="damage" role="status">
    if game.has_begun_again {
      <p>"The saved minutes couldn't be read, so the game has begun again."</p>
    } else if game.damaged_from is some(year) {
      <p>"The saved minutes are damaged from {year} on, so the game goes on from there."</p>
    }
  </div>
}

table Outlook | label: Str {
  green       | "The green"
  tree        | "Family tree"
  register    | "Register"
}

view Outlooks() {
  var outlook = Outlook.green

  <div class="outlooks">
    <tabs.Tabs
      id="outlook"
      aria-label="Views of the town"
      items={Outlook.all}
      selected={@outlook}
      on.select={@outlook = value}
    >
      view label(tab) { {tab.label} }
    </tabs.Tabs>
    <tabs.Panel id="outlook" class="outlook">
      match @outlook {
        :green => <Board/>
        :tree => <div class="padded"><ThreadFinder town={game.town}/></div>
        :register => <Register town={game.town}/>
      }
    </tabs.Panel>
  </div>
}

// Each sheet has an element of its own to scroll in, so that it's always opened at its top.
view Desk() {
  if game.merger_meeting is some(meeting) {
    <aside aria-label="The meeting"><MergerAgenda meeting={meeting}/></aside>
  } else if game.revival_meeting is some(meeting) {
    <aside aria-label="The meeting"><RevivalAgenda meeting={meeting}/></aside>
  } else if game.desk is :club(id) and game.town.club(id) is some(club) {
    <aside aria-label="The club" key={id}><ClubCard club={club}/></aside>
  } else {
    <aside aria-label="The minute book" tabindex="0"><MinuteBook/></aside>
  }
}
