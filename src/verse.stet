// One entry in the book. Its words are a function of these fields alone (see scripture.stet), so a
// verse that isn't changed always reads the same.
import ./annals { Doctrine, Tally }
import ./kitchen { Region }
import ./name { Name }
import ./schools { Schism }

// Whether the author's region takes the doctrine up, gives it up, stands by it or just
// discusses it.
pub type Role = profession | renunciation | testimony | discussion

pub table Kind | heading: Str  | role: Role {
  revelation   | "Revelation"  | :profession    // the first time that anyone holds it
  conversion   | "Conversion"  | :profession    // while others hold it
  revival      | "Revival"     | :profession    // after everyone gave it up
  homecoming   | "Homecoming"  | :profession    // by dissenters
  misgiving    | "Misgiving"   | :renunciation  // while others hold it, but can't vouch for it
  recantation  | "Recantation" | :renunciation  // by its last believers
  schism       | "Schism"      | :renunciation  // while it holds in another region
  defection    | "Defection"   | :renunciation  // to the dissenters' school
  surrender    | "Surrender"   | :renunciation  // by the last of the keepers' school
  anathema     | "Anathema"    | :testimony     // the answer to a schism
  challenge    | "Challenge"   | :discussion    // the answer to an anathema
  vindication  | "Vindication" | :testimony     // the verdict of keepers who felt the sign
  defeat       | "Defeat"      | :renunciation  // of keepers who didn't
  returning    | "Return"      | :profession    // of dissenters who felt it
  refutation   | "Refutation"  | :discussion    // of dissenters who didn't
  farewell     | "Farewell"    | :renunciation  // to make room for a doctrine returned to
  fulfillment  | "Fulfillment" | :testimony     // the conduct brought the sign
  explanation  | "Explanation" | :discussion    // the conduct didn't bring the sign
  difficulty   | "Difficulty"  | :discussion    // the sign came without the conduct
  gloss        | "Gloss"       | :discussion    // by a new sage, on a doctrine still held
  retrospect   | "Retrospect"  | :discussion    // the same, on one given up
  wonder       | "Wonder"      | :discussion    // a sign that the region had never felt
  chronicle    | "Chronicle"   | :discussion    // a long run of one sign
}

pub fn Kind.is_verdict(self) -> Bool { self is :vindication | :defeat | :returning | :refutation }

pub data Citation { chapter: Size, number: Size }

pub Citation is Shown {
  fn text(self) -> Text { "{@chapter}:{@number}" }
}

// What a sage has to say, before it has a place in the book.
pub data Draft {
  kind: Kind,
  region: Region,
  evidence: Tally,
  on: Citation? = none,    // the earlier verse that this one annotates
  schism: Schism? = none,  // the split over this doctrine, if there is one
  ordeal: Size? = none,    // the day that a Challenge names, indexed from 0
}

pub data Verse {
  citation: Citation,
  sage: Text,
  phrasing: Size,  // chooses among the wordings for its kind
  name: Name,      // what the worms called the player when they wrote it
  draft: Draft,
}

pub fn Draft.doctrine(self) -> Doctrine { @evidence.doctrine }

// The doctrine in whose chapter this belongs. Wonders and Chronicles share a chapter on none.
pub fn Draft.subject(self) -> Doctrine? {
  if @kind is :wonder | :chronicle { none } else { @doctrine() }
}

pub spec fn Draft.is_remark(self) -> Bool {
  @ordeal is none
    and @kind is :fulfillment | :explanation | :difficulty | :gloss | :retrospect | :wonder
      | :chronicle
}

// The verse is the region's own, and is in a doctrine's chapter.
pub spec fn may_study(region: Region, verse: Verse) -> Bool {
  verse.draft.region == region and verse.draft.kind is not :wonder | :chronicle
}
