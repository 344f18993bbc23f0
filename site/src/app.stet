import calls { CallError }
import ./catalog
import ./layout { Layout, NotFound }
import ./patterns_screen
import ./play { Play }

view Home() at "/" in Layout { <Play puzzle={catalog.patterns[0]}/> }

view Chosen(id: Text) at "/play/{id}" in Layout {
  if catalog.find(id) is some(puzzle) { <Play puzzle={puzzle}/> } else { <NotFound/> }
}

view Elsewhere(error: CallError) at else in Layout { <NotFound/> }
