import ./game
import ./views/centenary { Centenary }
import ./views/game_screen { GameScreen }
import ./views/masthead

// The saved game changes in no other way than these, whichever screen or button is added later.
claim never uses Storage.set except [game.carry, game.rescind, game.redo, game.move_to_new_town]

// Nothing throws a game away without leave to throw away that very game.
claim before game.move_to_new_town(leaving) { masthead.may_throw_away(leaving) returned true }

// Both screens are at the top of the site, so that any host of plain files can serve them.
view Page(history: Text? = none, reader: Int? = none) at "/" {
  if history is some(link) { <Centenary game={link} reader={reader}/> } else { <GameScreen/> }
}
