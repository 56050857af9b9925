// Chooses which layers hold a copy or a hiding marker, for one path.
import ./votes { Answer, Version }

// What one hotel's own site has at the path. A `marked` file has to stay in the hotel's folder.
pub type Holding = absent | unmarked(Version) | marked(Version)

// What one layer has at the path.
pub type Entry = nothing | marker | file(Version)

pub data RegionPlacement { shared: Entry, properties: List<Entry> }
pub data Placement { chain: Entry, regions: List<RegionPlacement> }

fn Holding.answer(self) -> Answer {
  match self {
    :absent => :not_found
    :unmarked(version) | :marked(version) => :found(version)
  }
}

// Returns the entry that a layer needs in order to give the answer `wanted`.
fn entry_for(wanted: Answer, inherited: Answer) -> Entry {
  if wanted == inherited { return :nothing }
  match wanted {
    :not_found => :marker
    :found(version) => :file(version)
  }
}

fn property_entry(holding: Holding, inherited: Answer) -> Entry {
  if holding is :marked(version) { :file(version) } else { entry_for(holding.answer(), inherited) }
}

// A hotel whose file is marked has no vote, since it keeps its copy whatever its region holds.
fn hotel_votes(hotels: [Holding]) -> List<Answer> {
  hotels.filter(holding => holding is not :marked(_)).map(holding => holding.answer())
}

fn place_region(hotels: [Holding], inherited: Answer) -> RegionPlacement {
  answer = votes.elect(hotel_votes(hotels), inherited)
  RegionPlacement {
    shared: entry_for(answer, inherited),
    properties: hotels.map(holding => property_entry(holding, answer)),
  }
}

// `regions` has a list for each region, with a holding for each of its hotels.
//
// A region needs exactly one entry fewer if it inherits one of its hotels' favorite answers than if
// it inherits any other. So each region gives one vote at the chain to each of its favorites.
pub fn place(regions: [List<Holding>]) -> Placement {
  region_votes = regions.flat_map(hotels => votes.favorites(hotel_votes(hotels)))
  answer = votes.elect(region_votes, :not_found)
  Placement {
    chain: entry_for(answer, :not_found),
    regions: regions.map(hotels => place_region(hotels, answer)),
  }
}
