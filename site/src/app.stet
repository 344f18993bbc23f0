import ./catalog
import ./challenge
import ./gallery_screen
import ./layout { Layout, NotFound }
import ./patterns_screen
import ./play { Play }
import ./saved

view Home() at "/" in Layout {
  // This is chosen once, so that the board stays when its pattern has been matched.
  var puzzle = saved.next_pattern() else catalog.free_boards[0]

  <Play puzzle={@puzzle}/>
}

view Chosen(id: Text) at "/play/{id}" in Layout {
  if challenge.find_puzzle(id) is some(puzzle) { <Play puzzle={puzzle}/> } else { <NotFound/> }
}

view Elsewhere() at else in Layout { <NotFound/> }
