// The families, and which of them owns each cow. People enter all of it, and a cow's tag is never
// taken as a hint of her family.
import json { Json }
import ./names { CowTag, Name }

pub type FamilyId = Size

pub data Family { key id: FamilyId, name: Name }

// `looks` is whatever helps to find her, such as "white muzzle".
pub data Cow { family: FamilyId? = none, looks: Text = "" }

pub type Refusal = name_is_blank | name_is_taken | family_is_gone | cow_has_family(CowTag)

pub type Herd {
  pub readonly families: Map<FamilyId, Name> = Map(),
  pub readonly cows: Map<CowTag, Cow> = Map(),
  // Ids aren't used twice, so a new family can't inherit anything from one that was removed.
  next_id: FamilyId = 0,
}
  // A cow's family is always one that's listed, so no calf can drop out of the lists.
  claim every _, cow in @cows {
    if cow.family is some(id) { @families.has(id) }
  }
  claim every id, _ in @families { id < @next_id }

pub Herd is Json

pub fn Herd.new() -> Herd { Herd {} }

pub fn Herd.owner_of(self, cow: Str) -> FamilyId? {
  // Many claims ask this who owns a cow, so it mustn't ever guess.
  claim result == if @cows.has(cow) { @cows[cow].family } else { none }

  (try @cows.get(cow)).family
}

pub fn Herd.family(self, id: FamilyId?) -> Family? {
  Family { id: try id, name: try @families.get(try id) }
}

pub fn Herd.family_of(self, cow: Str) -> Family? { @family(@owner_of(cow)) }

pub fn Herd.looks_of(self, cow: Str) -> Text { @cows.get(cow)?.looks else "" }

pub fn Herd.all_families(self) -> List<Family> { @families.map((id, name) => Family { id, name }) }

fn Herd.check_name(self, name: Name, own_id: FamilyId?) {
  if name.text.is_empty() { fail Refusal.name_is_blank }
  if @families.any((id, other) => other.key == name.key and id != own_id) {
    fail Refusal.name_is_taken
  }
}

pub fn Herd.add_family(edit self, name: Name) -> FamilyId {
  claim identical(@cows, old @cows)
  claim if succeeds {
    not (old @families).has(result) and @families.get(result) == name
  }

  claim every id, other in old @families { @families.get(id) == other }

  @check_name(name, none)
  id = @next_id
  @next_id += 1
  @families[id] = name
  id
}

pub fn Herd.rename_family(edit self, id: FamilyId, name: Name) {
  claim identical(@cows, old @cows)
  claim if succeeds { @families.get(id) == name }
  claim every other: FamilyId {
    other == id or @families.get(other) == (old @families).get(other)
  }

  if not @families.has(id) { fail Refusal.family_is_gone }
  @check_name(name, id)
  @families[id] = name
}

// The family's cows stay in the herd, with no family.
pub fn Herd.remove_family(edit self, id: FamilyId) {
  claim every tag: CowTag {
    @owner_of(tag) == if (old self).owner_of(tag) == id { none } else { (old self).owner_of(tag) }
  }

  for _, edit cow in @cows {
    if cow.family == id { cow.family = none }
  }

  @families.retain((other, _) => other != id)
}

pub fn Herd.set_family(edit self, cow: CowTag, family: FamilyId?) {
  claim fails == (family is some(id) and not (old @families).has(id))
  claim identical(@families, old @families)
  claim if succeeds { @owner_of(cow) == family } else { identical(self, old self) }
  claim every other: CowTag {
    other == cow or @owner_of(other) == (old self).owner_of(other)
  }

  if family is some(id) and not @families.has(id) { fail Refusal.family_is_gone }
  @cows[cow] = Cow { family, looks: @looks_of(cow) }
}

// A slip in a long list of tags mustn't take a cow from another family, so that refuses them all.
pub fn Herd.add_cows(edit self, tags: [CowTag], family: FamilyId) {
  claim every tag: CowTag {
    if (old self).owner_of(tag) is some(owner) { @owner_of(tag) == owner }
  }

  claim if succeeds {
    every tag: CowTag {
      @owner_of(tag) == if tags.has(tag) { family } else { (old self).owner_of(tag) }
    }
  }

  claim every tag, _ in @cows { (old @cows).has(tag) or tags.has(tag) }
  claim identical(@families, old @families)

  for tag in tags {
    if @owner_of(tag) is some(owner) and owner != family { fail Refusal.cow_has_family(tag) }
  }

  for tag in tags { @set_family(tag, family) }
}

pub fn Herd.set_looks(edit self, cow: CowTag, looks: Str) {
  claim @cows.get(cow)?.looks == looks
  claim every tag: CowTag { @owner_of(tag) == (old self).owner_of(tag) }

  @cows[cow] = Cow { family: @owner_of(cow), looks }
}

pub fn Herd.remove_cow(edit self, cow: Str) {
  claim not @cows.has(cow)
  claim every other: CowTag { other == cow or @cows.get(other) == (old @cows).get(other) }

  _ = @cows.swap_remove(cow)
}
