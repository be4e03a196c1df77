// Where on the shelf the volunteer is looking.
import ./collection
import ./rules/layout { Bookmark }

var bookmark: Bookmark? = none

// The place of the thing that's been pulled out, unless it has since left the shelf.
pub live picked = collection.shelf.items.find_where(item => item.thing.bookmark() == @bookmark)

pub fn pick(place: Size) { @bookmark = collection.shelf.items[place].thing.bookmark() }

pub fn put_back() { @bookmark = none }
