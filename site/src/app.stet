import router
import site
import ./game
import ./views/centenary { Centenary }
import ./views/game_screen { GameScreen }
import ./views/masthead

// The saved game changes in no other way than these, whichever screen or button is added later.
claim never uses Storage.set except [game.carry, game.rescind, game.redo, game.move_to]

// Nothing throws a game away without leave to throw away that very game.
claim before game.move_to(_, leaving) { masthead.may_throw_away(leaving, _) returned true }

// The screens differ only in the query, and no link leaves the path that the page was opened by. So
// the site works in any folder of a plain file host.
const config = site.Config { base: "./" }

view Page() {
  if router.query("history") is some(link) and not link.is_empty() {
    <Centenary game={link} reader={router.query("reader")?.to_int()}/>
  } else {
    <GameScreen/>
  }
}
