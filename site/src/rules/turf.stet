// The algae on each patch, who owns it, and who has eaten it. Other modules can only change a Turf
// through these methods, so its rules hold however the animals behave.
import ./grid { Patch, patch_count }

// Heights are in micrometers. An amount of algae is a height on one patch.
pub const full_height = 1000
pub const usual_set_height = 500

pub type Height = Int where 0 <= it <= full_height
pub type Animal = owner(Int) | wanderer(Int)

// A patch has room for just one owner's number, so it can't have two. `poached` has the part of
// each owner's meals that came from outside its own garden.
pub type Turf {
  pub readonly heights: List<Height>,
  pub readonly owners: List<Int?>,
  pub readonly eaten: Map<Animal, Int>,
  poached: Map<Int, Int>,
  pub readonly grown: Int,
  pub readonly set_height: Height,
} where heights.size == patch_count and owners.size == patch_count
  // All the algae that ever grew is either still standing or credited to an animal.
  claim @grown == @heights.sum() + @eaten.values().sum()
  claim every owner: Int { 0 <= @poached_by(owner) <= @eaten_by(:owner(owner)) }

pub fn Turf.new() -> Turf {
  Turf {
    heights: List.filled(patch_count, 0),
    owners: List.filled(patch_count, none),
    eaten: Map(),
    poached: Map(),
    grown: 0,
    set_height: usual_set_height,
  }
}

pub fn Turf.eaten_by(self, animal: Animal) -> Int { @eaten.get(animal) else 0 }

pub fn Turf.poached_by(self, owner: Int) -> Int { @poached.get(owner) else 0 }

pub spec fn Turf.meal_since(self, animal: Animal, before: Turf) -> Int {
  @eaten_by(animal) - before.eaten_by(animal)
}

// Since `before`, this animal has been credited with all that's gone, and no other with anything.
pub spec fn Turf.has_fed_only(self, animal: Animal, before: Turf) -> Bool {
  @eaten_by(animal) - before.eaten_by(animal) == before.heights.sum() - @heights.sum()
    and @eaten_by(animal) >= before.eaten_by(animal)
    and every other: Animal {
      other == animal or @eaten_by(other) == before.eaten_by(other)
    }
}

// Since `before`, no animal has lost any credit, even if it has left the shore.
pub spec fn Turf.has_kept_credits(self, before: Turf) -> Bool {
  every animal: Animal { @eaten_by(animal) >= before.eaten_by(animal) }
}

// Since `before`, whatever has been cut of this owner's garden was cut just to the set height.
pub spec fn Turf.has_spared_garden(self, owner: Int, before: Turf) -> Bool {
  @set_height == before.set_height and every patch: Patch {
    before.owners[patch] != owner
      or @heights[patch] == before.heights[patch]
      or (before.heights[patch] > @heights[patch] and @heights[patch] == @set_height)
  }
}

// Since `before`, only this owner's garden has been cut, and only down to the set height. None of
// that counts as poached.
pub spec fn Turf.is_only_trimmed(self, owner: Int, before: Turf) -> Bool {
  @set_height == before.set_height
    and (every other: Int { @poached_by(other) == before.poached_by(other) })
    and every patch: Patch {
      @heights[patch] == before.heights[patch]
        or (before.owners[patch] == owner
          and before.heights[patch] > @heights[patch]
          and @heights[patch] == @set_height)
    }
}

// Since `before`, only patches outside this owner's garden have been cut, and those to the rock.
// All of that counts as poached by this owner, and no patch has changed hands.
pub spec fn Turf.is_only_poached(self, owner: Int, before: Turf) -> Bool {
  @owners == before.owners
    and @poached_by(owner) - before.poached_by(owner) == @meal_since(:owner(owner), before)
    and (every other: Int {
      other == owner or @poached_by(other) == before.poached_by(other)
    })
    and every patch: Patch {
      @heights[patch] == before.heights[patch]
        or (before.owners[patch] != owner and @heights[patch] == 0)
    }
}

// Since `before`, the only patches to change hands are free ones that this owner has taken.
pub spec fn Turf.is_only_staked(self, owner: Int, before: Turf) -> Bool {
  every patch: Patch {
    @owners[patch] == before.owners[patch]
      or (before.owners[patch] is none and @owners[patch] == owner)
  }
}

pub fn Turf.change_set_height(edit self, height: Height) {
  claim identical(self, Turf { ..old self, set_height: height })

  @set_height = height
}

pub fn Turf.grow(edit self, patch: Patch, amount: Height) {
  claim @heights[patch] == min(old @heights[patch] + amount, full_height)
  claim every other: Patch { other == patch or @heights[other] == (old @heights)[other] }
  claim identical(@eaten, old @eaten) and @owners == old @owners

  added = min(amount, full_height - @heights[patch])
  @heights[patch] += added
  @grown += added
}

// Takes one bite, and returns how much came off. An owner trims its own garden to the set height,
// and any other bite goes down to the rock.
pub fn Turf.scrape(edit self, animal: Animal, patch: Patch) -> Int {
  spec before = old @heights[patch]
  spec is_own_garden = animal is :owner(owner) and (old @owners)[patch] == owner

  claim @heights[patch] == (if is_own_garden { min(before, @set_height) } else { 0 })
  claim every other: Patch { other == patch or @heights[other] == (old @heights)[other] }

  // No owner ever gets a meal by leaving its garden too short.
  claim if is_own_garden and result != 0 { @heights[patch] >= @set_height }

  // The animal is credited with all that came off, and nobody else with any of it.
  claim result == before - @heights[patch] and result >= 0
  claim @eaten_by(animal) == old @eaten_by(animal) + result
  claim every other: Animal {
    other == animal or @eaten_by(other) == (old self).eaten_by(other)
  }

  // It counts as poached just if an owner took it from outside its own garden.
  claim every owner: Int {
    is_poacher = animal == :owner(owner) and not is_own_garden
    @poached_by(owner) == (old self).poached_by(owner) + (if is_poacher { result } else { 0 })
  }

  claim @owners == old @owners and @set_height == old @set_height

  stubble = if animal is :owner(id) and @owners[patch] == id { @set_height } else { 0 }
  amount = max(@heights[patch] - stubble, 0)
  @heights[patch] -= amount
  @eaten.get_or_insert(animal, 0) += amount
  if animal is :owner(id) and @owners[patch] != id { @poached.get_or_insert(id, 0) += amount }
  amount
}

// Adds a patch to an owner's garden, unless it's already in one.
pub fn Turf.stake(edit self, owner: Int, patch: Patch) {
  claim @owners[patch] == some((old @owners[patch]) else owner)
  claim every other: Patch { other == patch or @owners[other] == (old @owners)[other] }
  claim @heights == old @heights and identical(@eaten, old @eaten)

  if @owners[patch] is none { @owners[patch] = owner }
}

// Takes a patch out of an owner's garden. It can't give up anyone else's.
pub fn Turf.give_up(edit self, owner: Int, patch: Patch) {
  spec before = old @owners[patch]

  claim if before == owner { @owners[patch] is none } else { @owners[patch] == before }
  claim every other: Patch { other == patch or @owners[other] == (old @owners)[other] }
  claim @heights == old @heights and identical(@eaten, old @eaten)

  if @owners[patch] == owner { @owners[patch] = none }
}
