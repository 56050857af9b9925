// Why `place` uses the fewest entries. `least_cost` is a floor for any arrangement of a region, and
// `place_region` reaches it. The floors add up to a fixed total, less one for each region that has
// the chain's answer as a favorite, which is what the chain's election makes largest.
part of placement

spec fn chain_answer(chain: Entry) -> Answer { resolve(:nothing, :nothing, chain) }

spec fn voters(hotels: [Holding]) -> [Answer] {
  hotels.filter(holding => holding is not :marked(_)).map(holding => holding.answer())
}

spec fn votes_for(holding: Holding, answer: Answer) -> Bool {
  holding is not :marked(_) and holding.answer() == answer
}

// The most votes that any of `answers` has.
spec fn most_among(answers: [Answer], cast: [Answer]) -> Int {
  claim result >= 0
  claim every answer in answers { cast.count_of(answer) <= result }
  claim result == 0 or any answer in answers { cast.count_of(answer) == result }

  last = answers.last() else return 0
  max(most_among(answers[..answers.size - 1], cast), cast.count_of(last))
}

// What a region needs if its layer has to give the answer itself. If no hotel votes, it never has
// to.
spec fn base_cost(hotels: [Holding]) -> Int {
  cast = voters(hotels)
  hotels.size - most_among(cast, cast) + Int(cast.size > 0)
}

spec fn least_cost(hotels: [Holding], inherited: Answer) -> Int {
  base_cost(hotels) - Int(votes.is_favorite(voters(hotels), inherited))
}

spec fn supporters(regions: [List<Holding>], answer: Answer) -> Int {
  regions.count(hotels => votes.is_favorite(voters(hotels), answer))
}

proof fn count_voters(hotels: [Holding], answer: Answer) {
  claim voters(hotels).count_of(answer) == hotels.count(holding => votes_for(holding, answer))
}

proof fn voters_are_unmarked(hotels: [Holding]) {
  claim every answer in voters(hotels) {
    if answer is :found(version) { hotels.has(:unmarked(version)) }
  }
}

proof fn entries_used(hotels: [Holding], properties: [Entry], answer: Answer) {
  require properties.size == hotels.size
  require every at in 0..hotels.size {
    (properties[at] == :nothing) == votes_for(hotels[at], answer)
  }

  claim properties.count(own => own != :nothing) == hotels.size - voters(hotels).count_of(answer)

  count_voters(hotels, answer)
}

proof fn entries_needed(hotels: [Holding], properties: [Entry], answer: Answer) {
  require properties.size == hotels.size
  require every at in 0..hotels.size { properties[at] != :nothing or votes_for(hotels[at], answer) }
  claim properties.count(own => own != :nothing)
    >= hotels.size - hotels.count(holding => votes_for(holding, answer))

  if hotels.size > 0 {
    entries_needed(hotels[..hotels.size - 1], properties[..hotels.size - 1], answer)
  }
}

proof fn region_at_least(hotels: [Holding], placed: RegionPlacement, chain: Entry) {
  require placed.serves(hotels, chain)
  claim placed.cost() >= least_cost(hotels, chain_answer(chain))

  answer = resolve(:nothing, placed.shared, chain)
  entries_needed(hotels, placed.properties, answer)
  count_voters(hotels, answer)
}

proof fn total_at_least(regions: [List<Holding>], placed: [RegionPlacement], chain: Entry) {
  require placed.size == regions.size
  require every at in 0..regions.size { placed[at].serves(regions[at], chain) }
  claim placed.sum(region => region.cost())
    >= regions.sum(hotels => base_cost(hotels)) - supporters(regions, chain_answer(chain))

  if regions.size > 0 {
    last = regions.size - 1
    total_at_least(regions[..last], placed[..last], chain)
    region_at_least(regions[last], placed[last], chain)
  }
}

proof fn total_at_most(regions: [List<Holding>], placed: [RegionPlacement], answer: Answer) {
  require placed.size == regions.size
  require every at in 0..regions.size { placed[at].cost() <= least_cost(regions[at], answer) }
  claim placed.sum(region => region.cost())
    <= regions.sum(hotels => base_cost(hotels)) - supporters(regions, answer)

  if regions.size > 0 {
    total_at_most(regions[..regions.size - 1], placed[..regions.size - 1], answer)
  }
}

proof fn count_region_votes(regions: [List<Holding>], favorites: [List<Answer>], answer: Answer) {
  require favorites.size == regions.size
  require every at in 0..regions.size {
    favorites[at].count_of(answer) == Int(votes.is_favorite(voters(regions[at]), answer))
  }

  claim favorites.flat_map(answers => answers).count_of(answer) == supporters(regions, answer)

  if regions.size > 0 {
    last = regions.size - 1
    count_region_votes(regions[..last], favorites[..last], answer)
  }
}

proof fn supporter_has_it(regions: [List<Holding>], answer: Answer) {
  claim if supporters(regions, answer) > 0 and answer is :found(version) {
    any hotels in regions {
      votes.is_favorite(voters(hotels), answer) and hotels.has(:unmarked(version))
    }
  }

  if regions.first_where(hotels => votes.is_favorite(voters(hotels), answer)) is some(hotels) {
    voters_are_unmarked(hotels)
  }
}
