// The scripts that come with the game, easiest first.
import ./script { Script }

const opening_night: Str = embed "scripts/opening-night.txt"
const family_tree: Str = embed "scripts/family-tree.txt"
const the_complaint: Str = embed "scripts/the-complaint.txt"
const bottle_of_beer: Str = embed "scripts/bottle-of-beer.txt"

pub fn scripts() -> List<Script> {
  [
    Script("Opening Night", opening_night),
    Script("The Family Tree", family_tree),
    Script("The Complaint", the_complaint),
    Script("A Bottle of Beer", bottle_of_beer),
  ]
}
