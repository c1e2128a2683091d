// Earlier files stay in memory, so that Back can return to them.
import ./file/contents { most_readings }
import ./fleets { Fleet }

// There's room for the files that are showing and a new one, however large they are.
const most_readings_kept = 2 * most_readings

// A file has a new token each time that it's opened, so an address can never fit another.
// `fleet` has that file alone, and `added_to` has the tokens of all the files before it.
pub data Kept { token: Text, added_to: List<Text> = [], fleet: Frozen<Fleet> }

// The files that a token stands for, in the order that they came. There are none if it's forgotten.
pub fn tokens_at(files: [Kept], token: Text?) -> List<Text> {
  last = files.first_where(it => it.token == token) else return []
  last.added_to + [last.token]
}

// This takes each fleet straight out, since copying a whole Kept can take a second in a browser.
pub fn fleets_of(files: [Kept], tokens: [Text]) -> List<Frozen<Fleet>> {
  tokens.map(
    token => files.first_where(it => it.token == token)?.fleet
      else panic("a file is forgotten with those that were added to it")
  )
}

pub fn keep(edit files: List<Kept>, take new: Kept, showing: Text?) {
  make_room(edit files, showing, most_readings_kept - new.fleet.reading_count())
  files.push(new)
}

// Forgets the oldest files until there are at most `room` readings, but never one that's showing.
// Those that were added to a file go with it.
fn make_room(edit files: List<Kept>, showing: Text?, room: Int) {
  shown = tokens_at(files, showing)
  while files.sum(it => it.fleet.reading_count()) > room {
    oldest = files.first_where(it => not shown.has(it.token))?.token else return
    files.retain(it => it.token != oldest and not it.added_to.has(oldest))
  }
}
