// Teas for the tests of several modules.
import random
import ./flavor { Level, Points, Tea }
import ./flight { Flight }
import ./page { NoteCount, Page }
import ./pantry { Pantry }
import ./pursuit { MaxKinds }
import ./search { Finder, Job }

pub type FewKinds = Int where 1 <= it <= 6
pub type FewLeaves = Int where 0 <= it <= 40
pub type FewNotes = Int where 1 <= it <= 12

pub fn tea(name: Str, levels: List<Level>) -> Tea { Tea { name, levels } }

// Makes teas that are hard on a search. Many have zeros or the ends of the scale, and some are
// copies of earlier ones, which tie with them.
pub fn awkward_teas(edit rng: random.Rng, count: Int, note_count: Size) -> List<Tea> {
  var teas = List<Tea>()
  for number in 0..count {
    var levels = List<Level>()
    for _ in 0..note_count { levels.push(awkward_level(edit rng)) }
    if number > 0 and rng.chance(0.2) { levels = teas[rng.below(number)].levels }
    teas.push(Tea { name: "Tea {number}", levels })
  }

  teas
}

pub fn teas_on(teas: Page) -> List<Tea> {
  List.filled_by(teas.count(), at => {
    levels = teas.levels(at)
    Tea {
      name: teas.name(at).utf8_lossy(),
      levels: List.filled_by(teas.note_count, note => {
        Level.of(Points.units(levels[note / 16][note % 16])) else panic("it was on the scale")
      }),
    }
  })
}

// Runs the vector search for a few favorites, and returns their flights.
pub fn searched(stock: [Tea], favorites: [Tea], max_kinds: MaxKinds) -> (Pantry, List<Flight>) {
  note_count = NoteCount.of(favorites[0].levels.size) else panic("few enough notes")
  lost = Page.of(favorites, note_count)
  finder = Finder.new(Pantry.of(Page.of(stock, note_count)), lost, max_kinds)
  (finder.stock, finder.run(lost, Job { page: 0, start: 0, end: favorites.size }, max_kinds))
}

fn awkward_level(edit rng: random.Rng) -> Level {
  match rng.below(8) {
    0..=3 => 0
    4 => 0.01
    5 => 10
    else => Level.of(Points.units(rng.below(1001))) else panic("that's on the scale")
  }
}
