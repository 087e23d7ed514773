// Makes up a stock of teas, and lost favorites to look for in it.
import random
import ./flavor { Tea }
import ./sheet { Sheet }

const notes: List<Text> = [
  "malt", "biscuit", "caramel", "honey", "molasses", "cocoa", "vanilla", "cream",
  "butter", "almond", "chestnut", "toast", "coffee", "smoke", "pine", "cedar",
  "leather", "tobacco", "earth", "moss", "mushroom", "mineral", "seaweed", "umami",
  "grass", "spinach", "hay", "mint", "camphor", "pepper", "cinnamon", "clove",
  "jasmine", "rose", "orchid", "lilac", "bergamot", "lemon", "orange", "apricot",
  "peach", "melon", "muscatel", "raisin", "plum", "brisk", "bitter", "astringent",
]

// Teas of one style share their main notes, which makes them hard to tell apart, as real ones are.
table Style  | title: Str   | main_notes: Str {
  assam      | "Assam"      | "malt biscuit molasses caramel raisin brisk astringent"
  ceylon     | "Ceylon"     | "lemon orange malt mint cedar brisk astringent"
  darjeeling | "Darjeeling" | "muscatel apricot rose almond hay brisk astringent"
  keemun     | "Keemun"     | "cocoa orchid plum toast malt smoke rose"
  lapsang    | "Lapsang"    | "smoke pine leather tobacco cedar molasses pepper"
  yunnan     | "Yunnan"     | "honey malt cocoa caramel pepper vanilla raisin"
  wuyi       | "Wuyi"       | "mineral toast coffee cinnamon clove orchid plum"
  alishan    | "Alishan"    | "cream butter lilac orchid peach melon grass"
  sencha     | "Sencha"     | "grass umami seaweed spinach chestnut bitter astringent"
  jasmine    | "Jasmine"    | "jasmine lilac honey melon hay peach grass"
  earl_grey  | "Earl Grey"  | "bergamot lemon orange malt biscuit brisk bitter"
  pu_erh     | "Pu-erh"     | "earth moss mushroom camphor leather mineral molasses"
}

pub fn stock(edit rng: random.Rng, count: Size) -> Sheet {
  var teas = List<Tea>()
  for lot in 1..=count { teas.push(leaf(edit rng, lot)) }
  Sheet { notes, teas }
}

// Each is a blend of two to four stocked leaves, and a smaller part of one that's gone for good.
pub fn favorites(edit rng: random.Rng, stocked: [Tea], count: Size) -> List<Tea> {
  require not stocked.is_empty()

  var teas = List<Tea>()
  for number in 1..=count {
    var parts = List<(Tea, F64)>()
    parts.push((leaf(edit rng, 0), 0.3))
    for _ in 0..2 + rng.below(3) {
      parts.push((stocked[rng.below(stocked.size)], 0.3 + rng.float()))
    }

    whole = parts.sum(part => part.1)
    levels = List.filled_by(notes.size, note => {
      parts.sum(((part, weight)) => weight / whole * flavor.to_float(part.levels[note]))
    })

    teas.push(tea("Lost blend {number}", levels))
  }

  teas
}

// The main notes get from 2 to 7 points, and any four notes get up to 3 more.
fn leaf(edit rng: random.Rng, lot: Int) -> Tea {
  style = Style.all[rng.below(Style.all.size)]
  var levels = List.filled(notes.size, 0.0)
  for name in style.main_notes.words() {
    note = notes.find_where(known => known == name) else panic("a style only names known notes")
    levels[note] = 2.0 + 5.0 * rng.float()
  }

  for quirk in rng.sample(List<Size>.filled_by(notes.size, note => note), 4) {
    levels[quirk] += 3.0 * rng.float()
  }

  tea("{style.title} lot {lot}", levels)
}

fn tea(name: Str, levels: [F64]) -> Tea {
  Tea { name, levels: levels.map(level => flavor.to_level(level) else panic("it's on the scale")) }
}

expect Set.of(notes).size == 48
expect Style.all.all(style => style.main_notes.words().all(name => notes.any(note => note == name)))
