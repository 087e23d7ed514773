// Some of the stock's leaves, indexed so that a plan's search needn't score them all.
import ./estimates { Estimates, Overlaps }
import ./flavor { Tea }
import ./page { NoteCount }
import ./shortlist { Racks, Shortlist }
import ./pursuit

// Leaves with the same direction always tie, so they share one place. `first_leaves` has the
// earliest at each place. For each stocked leaf, `places` has its place, and `next_leaves` the one
// that comes after it there.
pub data Listing {
  first_leaves: List<Size>,
  places: List<Size?>,
  next_leaves: List<Size?>,
  index: Index,
}

pub type Index = racks(Racks) | overlaps(Overlaps)

// What an index knows of the places that are on offer to one favorite, and so of which may be best.
pub type Scout = shortlist(Shortlist) | estimates(Estimates)

// A step by overlaps takes time for every place, and racks are quicker past this many. But they
// can't take over 64 notes, or leaves that are too alike for rough scores to tell apart.
const most_places_for_overlaps = 6000

// The leaves have to be in the stock's order. `directions` are the whole stock's.
pub fn Listing.new(
  stock: [Tea],
  directions: [List<F32>],
  leaves: [Size],
  note_count: Size,
) -> Listing {
  var places = List<Size?>.filled(directions.size, none), next_leaves = places
  var first_leaves = List<Size>(), latest = Map<List<u32>, Size>()
  for leaf in leaves {
    edit earlier = latest.get_or_insert(directions[leaf].map(part => part.bits()), leaf)
    if earlier == leaf { first_leaves.push(leaf) } else { next_leaves[earlier] = leaf }
    earlier = leaf
  }

  // Leaves that are nearly the same are finalists together, so it pays to have them side by side.
  centers = first_leaves.map(leaf => (center_of(directions[leaf]), leaf))
  first_leaves = centers.sorted_by(pair => pair.0).map(pair => pair.1)
  for place, leaf in first_leaves { places[leaf] = place }
  for leaf in leaves {
    if next_leaves[leaf] is some(next) { places[next] = places[leaf] }
  }

  index = Index.new(first_leaves.map(leaf => stock[leaf]), note_count)
  Listing { first_leaves, places, next_leaves, index }
}

fn center_of(direction: [F32]) -> F32 {
  var center = F32(0)
  for note, part in direction { center += F32(note) * part }
  center
}

// Returns the earliest allowed leaf at a place, from `start` on.
pub inline fn Listing.first_allowed(self, start: Size?, is_allowed: [Bool]) -> Size? {
  claim if result is some(leaf) { leaf < is_allowed.size and is_allowed[leaf] }

  var leaf = try start
  while not is_allowed[leaf] { leaf = try @next_leaves[leaf] }
  leaf
}

fn Index.new(teas: [Tea], note_count: Size) -> Index {
  if teas.size > most_places_for_overlaps and NoteCount.of(note_count) is some(few) {
    racks = Racks.new(teas, few)
    if not racks.is_crowded(few) { return :racks(racks) }
  }

  :overlaps(Overlaps.new(teas.map(tea => pursuit.direction(tea)), note_count))
}

pub fn Scout.new(index: Index, favorite: Tea) -> Scout {
  match index {
    :racks(racks) => :shortlist(Shortlist.new(racks))
    :overlaps(overlaps) => :estimates(Estimates.new(overlaps, favorite))
  }
}

pub fn Scout.withdraw(edit self, place: Size) {
  match edit self {
    :shortlist(own) => own.withdraw(place)
    :estimates(own) => own.withdraw(place)
  }
}

// Allows for a step that added the leaf at this place. A shortlist starts afresh from each
// residual, so it has nothing to change.
pub inline fn Scout.follow(edit self, place: Size, direction: [F32], score: F32) {
  if edit self is :estimates(own) { own.lower(place, direction, score) }
}

// Starts to fetch what `follow` will need for a leaf that's likely to be added soon.
pub inline fn Scout.prefetch(self, place: Size) {
  if self is :estimates(own) { own.prefetch(place) }
}

// Returns the places of a few leaves, among them all that tie for the best score above the floor.
pub inline fn Scout.finalists(self, residual: [F32], floor: F32) -> List<Size> {
  match self {
    :shortlist(own) => own.finalists(residual, floor)
    :estimates(own) => own.finalists(residual, floor)
  }
}
