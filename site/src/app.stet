import ./views/centenary { Centenary }
import ./views/game_screen { GameScreen }

// Both screens are at the top of the site, so that any host of plain files can serve them.
view Page(history: Text? = none, edit reader: Int? = none) at "/" {
  if history is some(game) { <Centenary game={game} reader={edit @reader}/> } else { <GameScreen/> }
}
