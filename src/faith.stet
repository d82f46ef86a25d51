// Who believes what today. This changes only when a verse is written, so the book accounts for all
// of it.
import ./annals { Doctrine }
import ./kitchen { Region }
import ./ordeal { Challenge }
import ./schools { Schism, choose_titles, clash }
import ./verse { Citation, Draft, Verse }

// A believer holds the verse in which it professed the doctrine.
pub type Stance = unmoved | believes(Citation) | dissents

pub data Creed {
  doctrine: Doctrine,
  first_verse: Citation,
  founded: Size,  // the day after its revelation
  stances: [Stance; 5],
  schism: Schism? = none,
}

// As much of a creed as shapes a region's day. It says nothing of what other regions believe.
pub data Ritual { doctrine: Doctrine, founded: Size }

// All of a creed's believers keep its ritual together, on every third day.
pub fn Ritual.is_due(self, today: Size) -> Bool { (@founded - today).floor_mod(3) == 0 }

fn Creed.ritual(self) -> Ritual { Ritual { doctrine: @doctrine, founded: @founded } }

// The first ritual day that's at least two days after this one.
pub fn Creed.first_ordeal(self, today: Size) -> Size {
  claim today + 2 <= result <= today + 4 and (result - @founded) % 3 == 0

  earliest = today + 2
  earliest + (@founded - earliest).floor_mod(3)
}

pub fn Creed.stance(self, region: Region) -> Stance { @stances[Int(region)] }

pub fn Creed.profession(self, region: Region) -> Citation? {
  if @stance(region) is :believes(verse) { verse } else { none }
}

pub fn Creed.believers(self) -> List<Region> {
  Region.all.filter(region => @stance(region) is :believes(_))
}

pub fn Creed.dissenters(self) -> List<Region> {
  Region.all.filter(region => @stance(region) == :dissents)
}

pub fn Creed.is_alive(self) -> Bool { @stances.any(stance => stance is :believes(_)) }

// There's a creed for each doctrine that has ever been professed.
pub type Faith {
  pub readonly creeds: List<Creed> = [],
  pub readonly challenges: List<Challenge> = [],  // one for each schism, in the order written
}
  claim every i, creed in @creeds {
    every j in 0..i { @creeds[j].doctrine != creed.doctrine }
  }

  claim every i, challenge in @challenges {
    every j in 0..i { @challenges[j].doctrine != challenge.doctrine }
  }

  // There are schools just while somebody dissents.
  claim every creed in @creeds { (creed.schism is not none) == creed.stances.has(:dissents) }

  // No two running schisms have a school of the same name.
  claim every creed in @creeds { are_names_free(@creeds, creed.doctrine, creed.schism) }

// No schism over another doctrine has a school with either of this one's names.
pub spec fn are_names_free(creeds: [Creed], doctrine: Doctrine, schism: Schism?) -> Bool {
  every other in creeds { not clash(schism, doctrine, other.schism, other.doctrine) }
}

// Each schism has the names that it had before, or else those in the draft.
pub spec fn takes_no_other_names(draft: Draft, before: [Creed], after: [Creed]) -> Bool {
  every creed in after {
    creed.schism is none
      or (creed.doctrine == draft.evidence.doctrine and creed.schism == draft.schism)
      or before.has(creed)
  }
}

pub spec fn Faith.stance(self, region: Region, doctrine: Doctrine) -> Stance {
  index = @creeds.find_where(creed => creed.doctrine == doctrine) else return :unmoved
  @creeds[index].stances[Int(region)]
}

pub spec fn Faith.has_same_stances(self, was: Faith) -> Bool {
  every region: Region {
    every doctrine: Doctrine { @stance(region, doctrine) == was.stance(region, doctrine) }
  }
}

pub spec fn Faith.believes(self, region: Region, doctrine: Doctrine) -> Bool {
  @stance(region, doctrine) is :believes(_)
}

pub spec fn Faith.dissents(self, region: Region, doctrine: Doctrine) -> Bool {
  @stance(region, doctrine) == :dissents
}

pub spec fn Faith.is_split(self, doctrine: Doctrine) -> Bool {
  any region: Region { @dissents(region, doctrine) }
}

pub spec fn Faith.is_kept(self, doctrine: Doctrine) -> Bool {
  any region: Region { @believes(region, doctrine) }
}

pub spec fn Faith.challenge(self, doctrine: Doctrine) -> Challenge? {
  index = @challenges.find_where(challenge => challenge.doctrine == doctrine) else return none
  @challenges[index]
}

// There's a Challenge for each schism, and for nothing else.
pub spec fn Faith.is_in_order(self) -> Bool {
  every doctrine: Doctrine { @is_split(doctrine) == (@challenge(doctrine) is not none) }
}

spec fn Faith.is_instituted(self, ritual: Ritual) -> Bool {
  any creed in @creeds {
    creed.doctrine == ritual.doctrine and creed.founded == ritual.founded
  }
}

// Whether the verse fits what's believed when it's written.
pub spec fn Faith.admits(self, draft: Draft) -> Bool {
  doctrine = draft.evidence.doctrine
  is_shared = any other: Region { other != draft.region and @believes(other, doctrine) }
  is_believed = @believes(draft.region, doctrine)
  is_split = @is_split(doctrine)
  names_schools = draft.schism is not none
  if (draft.ordeal is not none) != (draft.kind == :challenge) { return false }
  match draft.kind {
    :revelation => every creed in @creeds { creed.doctrine != doctrine }
    :conversion | :revival | :homecoming => not is_believed and names_schools == is_split
    :misgiving => is_believed and is_shared and not is_split
    :schism => is_believed and is_shared and not is_split and names_schools
    :defection => is_believed and is_shared and is_split and names_schools
    :recantation => is_believed and not is_shared and not is_split
    :surrender => is_believed and not is_shared and is_split and names_schools
    :anathema => is_believed and is_split and names_schools
    :challenge => @dissents(draft.region, doctrine) and names_schools
    :vindication | :defeat => is_believed and names_schools
    :returning | :refutation => @dissents(draft.region, doctrine) and names_schools
    :farewell => is_believed and names_schools == is_split
    :fulfillment | :explanation | :difficulty | :gloss | :retrospect | :wonder | :chronicle => true
  }
}

pub spec fn Faith.stance_after(self, verse: Verse, region: Region, doctrine: Doctrine) -> Stance {
  before = @stance(region, doctrine)
  kind = verse.draft.kind
  if verse.draft.evidence.doctrine != doctrine { return before }
  if kind is :recantation | :surrender { return :unmoved }
  is_shared = any other: Region { other != verse.draft.region and @believes(other, doctrine) }
  if kind is :defeat | :farewell and not is_shared { return :unmoved }
  if verse.draft.region != region { return before }
  match kind.role {
    :profession => :believes(verse.citation)
    :renunciation => if kind is :misgiving | :farewell { :unmoved } else { :dissents }
    :testimony | :discussion => before
  }
}

pub spec fn Faith.challenge_after(self, verse: Verse, doctrine: Doctrine) -> Challenge? {
  if verse.draft.ordeal is some(first_day) and verse.draft.evidence.doctrine == doctrine {
    return Challenge { doctrine, verse: verse.citation, first_day }
  }

  @challenge(doctrine)
}

pub fn Faith.new() -> Faith { Faith {} }

pub fn Faith.creed(self, doctrine: Doctrine) -> Creed? {
  claim match result {
    some(creed) => creed.doctrine == doctrine and @creeds.has(creed)
    none => every creed in @creeds { creed.doctrine != doctrine }
  }

  claim every region: Region {
    @stance(region, doctrine) == (result?.stances[Int(region)] else :unmoved)
  }

  claim @is_split(doctrine) == (result?.schism is not none)

  try @creeds.first_where(creed => creed.doctrine == doctrine)
}

pub fn Faith.held_in(self, region: Region) -> List<Creed> {
  claim every creed in result { @believes(region, creed.doctrine) }

  @creeds.filter(creed => creed.stance(region) is :believes(_))
}

pub fn Faith.doctrines_in(self, region: Region) -> List<Doctrine> {
  claim every doctrine: Doctrine { result.has(doctrine) == @believes(region, doctrine) }
  claim every i, doctrine in result {
    every j in 0..i { result[j] != doctrine }
  }

  @held_in(region).map(creed => creed.doctrine)
}

pub fn Faith.kept_in(self, region: Region) -> List<Ritual> {
  claim every ritual in result {
    @believes(region, ritual.doctrine) and @is_instituted(ritual)
  }

  claim every doctrine: Doctrine {
    if @believes(region, doctrine) { result.any(ritual => ritual.doctrine == doctrine) }
  }

  @creeds.filter_map(creed => if creed.stance(region) is :believes(_) {
    creed.ritual()
  } else {
    none
  })
}

pub fn Faith.denied_in(self, region: Region) -> List<Ritual> {
  claim every ritual in result {
    @dissents(region, ritual.doctrine) and @is_instituted(ritual)
  }

  claim every doctrine: Doctrine {
    if @dissents(region, doctrine) { result.any(ritual => ritual.doctrine == doctrine) }
  }

  @creeds.filter_map(creed => if creed.stance(region) == :dissents { creed.ritual() } else { none })
}

pub fn Faith.living_doctrines(self) -> List<Doctrine> {
  @creeds.filter(creed => creed.is_alive()).map(creed => creed.doctrine)
}

// Names the schools of a new schism over the doctrine.
pub fn Faith.name_schools(self, doctrine: Doctrine, turn: Size) -> Schism {
  claim are_names_free(@creeds, doctrine, result)

  alike = @creeds.filter(creed => creed.doctrine.conduct == doctrine.conduct)
  choose_titles(turn, alike.filter_map(creed => creed.schism))
}

pub fn Faith.creed_at_stake(self, challenge: Challenge) -> Creed {
  @creed(challenge.doctrine) else panic("a Challenge is over a creed")
}

// The creeds that have an ordeal today, in the order of their Challenges.
pub fn Faith.creeds_on_trial(self, today: Size) -> List<Creed> {
  @challenges
    .filter(challenge => challenge.is_due(today))
    .map(challenge => @creed_at_stake(challenge))
}

// The ordeal that the region attends today. Of two, it's the one whose Challenge was written first.
pub fn Faith.summons(self, region: Region, today: Size) -> Challenge? {
  claim if result is some(challenge) {
    @challenges.has(challenge)
      and @challenge(challenge.doctrine) == challenge
      and challenge.announces(today)
      and @stance(region, challenge.doctrine) != :unmoved
  }

  // Nobody who keeps or denies a doctrine misses its ordeal, except for an earlier Challenge's.
  claim every i, challenge in @challenges {
    if challenge.announces(today) and @stance(region, challenge.doctrine) != :unmoved {
      result is some(attended) and @challenges[..i + 1].has(attended)
    }
  }

  try @challenges.first_where(
    challenge => challenge.is_due(today) and @takes_sides(region, challenge.doctrine)
  )
}

fn Faith.takes_sides(self, region: Region, doctrine: Doctrine) -> Bool {
  claim result == (@stance(region, doctrine) != :unmoved)

  @creed(doctrine) is some(creed) and creed.stance(region) != :unmoved
}

// Drops the Challenges of schisms that have ended. This waits for the end of the night, since a
// schism whose sides are changing places has no dissenters for a moment.
pub fn Faith.close_challenges(edit self) {
  claim every challenge in @challenges { (old @challenges).has(challenge) }
  claim every doctrine: Doctrine {
    @challenge(doctrine) == if @is_split(doctrine) { (old self).challenge(doctrine) } else { none }
  }

  @challenges = @challenges.filter(challenge => @creed(challenge.doctrine)?.schism is not none)
}

pub fn Faith.heed(edit self, verse: Verse) {
  proved require @admits(verse.draft)
  proved require are_names_free(@creeds, verse.draft.evidence.doctrine, verse.draft.schism)
  claim takes_no_other_names(verse.draft, old @creeds, @creeds)
  claim every region: Region {
    every doctrine: Doctrine {
      @stance(region, doctrine) == (old self).stance_after(verse, region, doctrine)
    }
  }

  claim every creed in @creeds {
    (verse.draft.subject() == creed.doctrine and creed.first_verse == verse.citation)
      or any known in old @creeds {
        known.doctrine == creed.doctrine and known.first_verse == creed.first_verse
      }
  }

  claim verse.draft.ordeal is not none or @challenges == old @challenges
  claim every doctrine: Doctrine {
    @challenge(doctrine) == (old self).challenge_after(verse, doctrine)
  }

  claim every challenge in @challenges {
    (old @challenges).has(challenge) or challenge.is_made_in(verse)
  }

  doctrine = verse.draft.subject() else return
  if verse.draft.kind == :revelation {
    @creeds.push(Creed {
      doctrine,
      first_verse: verse.citation,
      founded: verse.draft.evidence.to,
      stances: [Stance.unmoved; 5],
    })
  }

  if verse.draft.ordeal is some(first_day) {
    @challenges.retain(earlier => earlier.doctrine != doctrine)
    @challenges.push(Challenge { doctrine, verse: verse.citation, first_day })
  }

  edit creed = @creeds.first_where(known => known.doctrine == doctrine)
    else panic("a doctrine's first verse is its revelation")

  creed.heed(verse)
}

fn Creed.heed(edit self, verse: Verse) {
  author = Int(verse.draft.region)
  match verse.draft.kind {
    :revelation | :conversion | :revival | :homecoming | :returning =>
      @stances[author] = :believes(verse.citation)
    :misgiving | :recantation | :surrender | :farewell => @stances[author] = :unmoved
    :schism | :defection | :defeat => @stances[author] = :dissents
    :anathema | :challenge | :vindication | :refutation => return
    :fulfillment | :explanation | :difficulty | :gloss | :retrospect => return
    :wonder | :chronicle => panic("a wonder belongs to no creed")
  }

  if not @is_alive() { @stances = [Stance.unmoved; 5] }  // There's nothing left to deny.
  @schism = if @stances.has(:dissents) { verse.draft.schism } else { none }
}
