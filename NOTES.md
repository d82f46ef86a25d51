# Notes

## Open questions about the spec
- **May worms hear of an act from another region?** A schism needs regions to share a doctrine, but
  worms must know nothing of acts that missed them. Here opinions travel and evidence doesn't: a
  region hears who holds or denies a doctrine, but only if it has met that coincidence itself, and
  it never learns another region's counts. Only the player reads the whole book. Whether a region
  splits off does depend on how the doctrine is faring elsewhere, as the spec asks. Rule 3 below
  lists all that gets through.
- **May a region join a schism while the doctrine holds nowhere?** Here it may. A schism begins only
  as rule 5 says, but while one lasts, any keeper but the last who gives up joins the dissenters.
  That's about one defection in eight. The alternative is that it just lapses.
- **Must a doctrine be believed where it holds, for a schism?** Here it must. If its last believers
  give it up on the night that another region first takes it up, the book has a recantation and
  then a revival. The alternative is to count the newcomer as a keeper, and have a schism.
- **Is a dissenting school's teaching a doctrine?** Here it isn't. The split rests on the school's
  own failures, but what it teaches, such as that the Cold is being saved up, rests on no
  coincidence. The alternative is that dissenters only deny.
- **Is 100,000 nights enough for one `ignore`?** The spec has no limit. Without one, a mistyped
  number freezes a game that can't be saved.
- **Is being ignored an act?** Here it's felt as the Stillness, and can become doctrine. An act that
  misses a region is the same Stillness there.
- **Should a game be saved?** The spec doesn't ask for it, so it isn't. The same seed and the same
  commands give the same game again.

## Rules that must always hold
1. Worms believe a doctrine only if its coincidence really happened to them.
2. Every count that a worm cites is correct.
3. Worms know nothing of an act that never reached their part of the cheese. That night is the
   Stillness to them, as any other miss would be. The act can reach their conduct, prayers and
   beliefs only as news of a coincidence that they have met twice themselves:
   - who believes or denies it, which may lower the bar for taking it up, or end their dissent
   - whether it holds for each of those believers, which may cost it their patience
   - when it was revealed, which sets its ritual day, and its turn when two rituals clash.

   The book is shared, so the act may also change the numbers, headings and wordings of their
   verses, the names of their schools, and which of their remarks are written and later glossed.
4. Old scripture is annotated, and never rewritten or removed. Each verse has a number of its own,
   and a note is on an earlier verse of the same chapter.
5. Worms split into schools only when a doctrine has failed in one region and holds in another.
6. Looking, reading and mistyping never change the game.

## Other rules
- Sages weigh the last 14 days. For each conduct, they consider only the sign that followed it last.
- A coincidence becomes doctrine if it happened at least twice, on two thirds of the days with that
  conduct, and at a higher rate than on other days. Half is enough if another region believes it.
- Of several such coincidences, a region takes the one with the most hits beyond chance, and at most
  one in a night.
- The Stillness needs three hits, and has to have come on fewer than half of the other days.
- A region holds at most two doctrines, which share neither a conduct nor a sign.
- Believers keep a doctrine's ritual every third day. If two fall on one day, they keep one of them.
- On a ritual's day its dissenters protest, unless they have a ritual of their own to keep. They do
  something that no ritual they deny asks for that day. If their bans leave no such thing, they
  avoid just the oldest of those rituals.
- The Cold, Overturning, Thunder and Blade are dreaded, and a conduct that brings one is banned
  between rituals. A third of temptations break the ban. The other signs are welcome.
- A doctrine holds in a region if it came true when last tried there, within the last 14 days.
- A region gives a doctrine up after three failures running, or after two if it holds for another
  believer. In that case the region founds a dissenting school, or joins the one that there is.
- A schism ends when its last dissenters return to the doctrine, or its last keepers give it up.
- An abandoned doctrine can be revived on fresh evidence, in its old chapter.
- A night that changes nobody's mind gets at most one verse: a sign's first coming, a new sage's
  gloss, an excuse, a run of 7, 40 or 365 like nights, or now and then a routine remark.
- A region gets a new sage every 30 days, and whenever the Blade reaches it. Slicing never uses the
  cheese up.
- A plea to be spared a sign is answered by any night without it, though that weakens the doctrine.
- After `ignore N` for several nights, the latest four new verses are shown. The rest are in the
  book. N is at most 100,000, and a larger one is refused.
- Commands ignore case and words such as "the" and "cheese". A blank line does nothing, and the end
  of the input quits.
