import random
import ./samples { highest_level, teas_of }

test "each lane has its own favorite's intensity" (seed: u32, note_count: NoteCount) {
  var rng = random.new(seed)
  favorites = teas_of(:faded, edit rng, lanes + 2, note_count)
  flights = board(Page.of(favorites, note_count), 0, favorites.size)
  for at, favorite in favorites {
    expect Int(flights[at / lanes].intensities[at % lanes]) == highest_level(favorite)
  }
}
