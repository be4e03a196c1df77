// The copies that the page is showing, and all that follows from them.
import ./rules/entries { holdings_of }
import ./rules/example
import ./rules/layout { lay_out }
import ./rules/run { survey }

pub live holdings = holdings_of(example.surviving_copies())
pub live whole_run = survey(@holdings.map(holding => holding.issue))
pub live shelf = lay_out(@whole_run, @holdings)
pub live years = @shelf.years()
