// The centenary, which is drawn from the address alone so that it can be sent to a friend.
import browser
import icons { Icon }
import router
import widgets/toasts
import ../rules/committee
import ../rules/lineage
import ../rules/shorthand
import ../rules/town { Town }
import ./booklet { Booklet }

// The game is at this same address, without the query. A path that begins with two slashes can't be
// linked to, and so gets an empty query.
live game_address: Href = Href.on_this_site(router.url.cut('?').0) else "?"

// `reader` is the id of the person whose copy it is.
pub view Centenary(game: Str, reader: Int?) {
  live played = shorthand.read_game(game)

  <main class="centenary">
    if @played is some(town) {
      <Presentation town={town} game={game} reader={reader}/>
    } else {
      <div class="sheet illegible">
        <h1>"These minutes are illegible"</h1>
        <p>
          "Part of the link may have been lost in the post. "
          <a href={@game_address}>"Go to the game"</a>"."
        </p>
      </div>
    }
    <toasts.ToastList/>
  </main>
}

view Presentation(town: Town, game: Str, reader: Int?) {
  live veterans = lineage.veterans(town)
  live chosen =
    @veterans.first_where(it => some(it.id) == reader) else committee.of(town.largest())[0].holder

  <nav aria-label="The centenary">
    <a class="button" href={@game_address}><Icon name={icons.arrow_left}/>"Go to the game"</a>
    <label>
      "Whose copy?"
      <select value={@chosen.id} on.change={put_in_address(game, value)}>
        for club in town.clubs {
          <optgroup label={club.label()}>
            for person in @veterans if club.members.has(person) {
              <option value="{person.id}">{person.name}</option>
            }
          </optgroup>
        }
      </select>
    </label>
    <button on.click={await copy_link(game, reader)}><Icon name={icons.link}/>"Copy link"</button>
    <button on.click={Window.print()}><Icon name={icons.printer}/>"Print"</button>
  </nav>
  <Booklet town={town} reader={@chosen}/>
}

// The game is renewed because it may have come by an old link, which could be cut unnoticed. It
// goes first, so that losing whose copy it is does no harm.
fn put_in_address(game: Str, reader: Int?) {
  link = shorthand.renew(game)
  router.replace(if reader is some(id) { "?history={link}&reader={id}" } else { "?history={link}" })
}

fn copy_link(game: Str, reader: Int?) {
  put_in_address(game, reader)
  if await Clipboard.write(browser.document.url) {
    toasts.show("The link is copied.", kind: :success)
  } else {
    toasts.show("This browser wouldn't copy it. The address bar has the same link.", kind: :error)
  }
}
