import ./catalog
import ./play { Play }

view Page() { <Play puzzle={catalog.patterns[0]}/> }
