import ./game
import ./views/centenary { Centenary }
import ./views/game_screen { GameScreen }

// The saved game changes in no other way than these, whichever screen or button is added later.
claim never uses Storage.set except [game.carry, game.rescind, game.move_to_new_town]

// Both screens are at the top of the site, so that any host of plain files can serve them.
view Page(history: Text? = none, edit reader: Int? = none) at "/" {
  if history is some(link) { <Centenary game={link} reader={edit @reader}/> } else { <GameScreen/> }
}
