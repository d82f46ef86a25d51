// Who believes what today. This changes only when a verse is written, so the book accounts for all
// of it.
import ./annals { Doctrine }
import ./kitchen { Region }
import ./schools { Schism }
import ./verse { Citation, Verse }

// A believer holds the verse in which it professed the doctrine.
pub type Stance = unmoved | believes(Citation) | dissents

pub data Creed {
  doctrine: Doctrine,
  first_verse: Citation,
  founded: Size,  // the day after its revelation
  stances: [Stance; 5],
  schism: Schism? = none,
}

// All of a creed's believers keep its ritual together, on every third day.
pub fn Creed.days_to_ritual(self, today: Size) -> Int { (@founded - today).floor_mod(3) }

pub fn Creed.stance(self, region: Region) -> Stance { @stances[Int(region)] }

pub fn Creed.profession(self, region: Region) -> Citation? {
  if @stance(region) is :believes(verse) { verse } else { none }
}

pub fn Creed.believers(self) -> List<Region> {
  Region.all.filter(region => @stance(region) is :believes(_))
}

pub fn Creed.dissenters(self) -> List<Region> {
  Region.all.filter(region => @stance(region) == :dissents)
}

pub fn Creed.is_alive(self) -> Bool { @stances.any(stance => stance is :believes(_)) }

// There's a creed for each doctrine that has ever been professed.
pub type Faith { pub readonly creeds: List<Creed> = [] }

pub fn Faith.new() -> Faith { Faith {} }

pub fn Faith.creed(self, doctrine: Doctrine) -> Creed? {
  try @creeds.first_where(creed => creed.doctrine == doctrine)
}

pub fn Faith.held_in(self, region: Region) -> List<Creed> {
  @creeds.filter(creed => creed.stance(region) is :believes(_))
}

pub fn Faith.doctrines_in(self, region: Region) -> List<Doctrine> {
  @held_in(region).map(creed => creed.doctrine)
}

pub fn Faith.denied_in(self, region: Region) -> List<Creed> {
  @creeds.filter(creed => creed.stance(region) == :dissents)
}

pub fn Faith.living_doctrines(self) -> List<Doctrine> {
  @creeds.filter(creed => creed.is_alive()).map(creed => creed.doctrine)
}

pub fn Faith.heed(edit self, verse: Verse) {
  doctrine = verse.draft.subject() else return
  if verse.draft.kind == :revelation {
    @creeds.push(Creed {
      doctrine,
      first_verse: verse.citation,
      founded: verse.draft.evidence.to,
      stances: [Stance.unmoved; 5],
    })
  }

  edit creed = @creeds.first_where(known => known.doctrine == doctrine)
    else panic("a doctrine's first verse is its revelation")

  creed.heed(verse)
}

fn Creed.heed(edit self, verse: Verse) {
  author = Int(verse.draft.region)
  match verse.draft.kind {
    :revelation | :conversion | :revival | :homecoming =>
      @stances[author] = :believes(verse.citation)
    :lapse => @stances[author] = :unmoved
    :schism | :defection => @stances[author] = :dissents
    :recantation | :surrender => @stances = [Stance.unmoved; 5]  // There's nothing left to deny.
    :anathema | :fulfillment | :excuse | :difficulty | :gloss | :retrospect => return
    :wonder | :age => panic("a wonder belongs to no creed")
  }

  @schism = if @stances.has(:dissents) { verse.draft.schism } else { none }
}
