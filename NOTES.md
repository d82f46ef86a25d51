# Notes

## Open questions about the spec
None.

## Rules that must always hold
1. Worms believe a doctrine only if its coincidence really happened to them.
2. Every count that a worm cites is correct.
3. Worms know nothing of an act that never reached their part of the cheese. That night is the
   Stillness to them, as any other miss would be. The act can reach their conduct, prayers and
   beliefs only as news of a coincidence that they have met twice themselves:
   - who believes or denies it, which may lower the bar for taking it up, or end their dissent
   - whether it holds for each of those believers, which may cost it their patience
   - when it was revealed, which sets its ritual day, and its turn when two rituals clash
   - the days of its ordeals, and which Challenge was written first when two ordeals clash.

   The book is shared, so the act may also change the numbers, headings and wordings of their
   verses, the names of their schools, and which of their remarks are written and later glossed.
4. Old scripture is annotated, and never rewritten or removed. Each verse has a number of its own,
   and a note is on an earlier verse of the same chapter.
5. Worms split into schools only when a doctrine has failed in one region and holds in another.
6. Looking, reading and mistyping never change the game.
7. A region's verdict depends only on its own school and on what it felt itself that night. It never
   tells what another region felt.
8. Ordeals are held on just the days that their Challenge announced, and only while their schism
   lasts.
9. Nobody changes sides at an ordeal without a verse that says so, with correct counts.
10. A name changes nobody's conduct or beliefs, no count, and no choice among wordings. Until one is
    given, the worms speak of the Hand.
11. What a note quotes is printed in the verse that it annotates, whatever the player's name. A
    verse's count is part of it, and quotation marks in a name quote nothing.
12. Nothing that's typed makes the game print a control character, other than the end of a line.

## Other rules
- Opinions travel between regions, and evidence doesn't. Only the player reads the whole book.
- Being ignored is felt as the Stillness, which can become doctrine like any other sign.
- Sages weigh the last 14 days. For each conduct, they consider only the sign that followed it last.
- A coincidence becomes doctrine if it happened at least twice, on two thirds of the days with that
  conduct, and at a higher rate than on other days. Half is enough if another region believes it.
- Of several such coincidences, a region takes the one with the most hits beyond chance, and at most
  one in a night.
- The Stillness needs three hits, and has to have come on fewer than half of the other days.
- A region holds at most two doctrines, which share neither a conduct nor a sign.
- Believers keep a doctrine's ritual every third day. If two fall on one day, they keep one of them.
- On a ritual's day its dissenters protest, unless they have a ritual of their own to keep. They do
  something that no ritual they deny asks for that day. If their bans leave no such thing, they
  avoid just the oldest of those rituals.
- The Cold, Overturning, Thunder and Blade are dreaded, and a conduct that brings one is banned
  between rituals. A third of temptations break the ban. The other signs are welcome.
- A doctrine holds in a region if it came true when last tried there, within the last 14 days.
- A region gives a doctrine up after three failures running, or after two if it holds for another
  believer. In that case the region founds a dissenting school, or joins the one that there is.
- While a schism lasts, any keeper but the last who gives up joins it, even if the doctrine then
  holds nowhere.
- A schism needs a region that already believes the doctrine where it holds. If its last believers
  give it up on the night that another region takes it up, that's a recantation and a revival.
- A new schism's schools take names that no school of a running schism has. Names take turns, and a
  school whose name is in use takes the next that's free, with its teaching if it's a dissenting
  one. Schools keep their names while their schism lasts, and then the names are free again.
- What a dissenting school teaches isn't a doctrine, and rests on no coincidence.
- A schism ends when its last dissenters return to the doctrine, or its last keepers give it up.
- An abandoned doctrine can be revived on fresh evidence, in its old chapter.
- A Revival speaks of a recantation only after a Recantation in its chapter. A former believer's
  Conversion doesn't claim that the doctrine is new to it, or that it never wrote of it. Plain
  face-saving, such as "We never really doubted it", is allowed.
- A night with no verdict and no change of mind gets at most one verse: a sign's first coming, a new
  sage's gloss, an excuse, a run of 7, 40 or 365 like nights, or now and then a routine remark.
- A region gets a new sage every 30 days, and whenever the Blade reaches it. Slicing never uses the
  cheese up. A sage's name may come round again.
- A plea to be spared a sign is answered by any night without it, though that weakens the doctrine.
- "Try leaving off the Brine for a night" is answered by any night on which the region doesn't feel
  that sign, and "let it speak up" by any act that reaches it. The other prayers about a sign that
  comes every night, or by a region that has felt nothing, are never called answered.
- The narrator lists each region whose prayer an act answers, whether or not the morning quoted it.
  `ignore N` and `eat` say nothing of answered prayers.
- After `ignore N` for several nights, the latest four new verses are shown. The rest are in the
  book. N is at most 100,000, and a larger one is refused.
- Commands ignore case and, apart from `call me`, words such as "the" and "cheese". A blank line
  does nothing, and the end of the input quits.
- Only `read` and `book` ignore the word "chapter". Any other line that has it, apart from a name,
  gets advice and changes nothing.
- A game isn't saved.

### Ordeals
- The region that founds a schism answers the anathema with a Challenge. It names the doctrine's
  first ritual day that's at least two days later, and another ordeal follows every sixth day.
- Each morning, and `look`, says which face is on top, and gives each schism's next ordeal, with its
  day, its doctrine and the regions on each side.
- Every region that keeps or denies the doctrine that morning attends, and does its conduct,
  whatever its bans, protests or other rituals ask. Of two ordeals on one day, it attends only the
  one whose Challenge was written first. The other goes ahead without it, even if nobody comes.
- Keepers pray for the sign, even a dreaded one, and dissenters pray that it stay away. The morning
  quotes a prayer from each school that attends, and at least two in all.
- Each region that attended writes one verdict on the Challenge, by whether it felt the sign. A
  keeper stays (Vindication) or joins the dissenters (Defeat). A dissenter returns to the keepers
  (Return) or stays (Refutation).
- A Return counts back to the sign's previous coming after that conduct, so it cites two
  coincidences. A Defeat counts the failures since the last one. The other verses of an ordeal count
  the last 14 days.
- A returning region gives up any doctrine that shares the conduct or the sign, or else, if it holds
  two, the one whose present profession is older. Each gets a Farewell, a note on that profession.
  That makes nobody a dissenter, but a doctrine left without believers is abandoned.
- A night's verdicts and Farewells all take effect together. With no keeper left, the doctrine is
  abandoned, and with no dissenter, the schism is healed. Otherwise it keeps its names and its days,
  even if the sides have changed places.
- The narrator says how each ordeal came out, during `ignore N` too. The night's usual changes of
  mind come after that, but a region that has just returned takes up nothing more.

### Names
- `call me NAME` takes no time and writes no verse, and all five regions learn the name at once.
  `call me the Hand`, in any case, takes it back.
- NAME is the rest of the line, with no white space at its ends, and one space for each run of it
  inside. It's printed as typed, except that a first letter from a to z becomes a capital.
- A name has 1 to 20 characters, as a reader counts them, so "ë" is one however it's encoded. A
  missing, blank or longer name, or `call` without `me`, gets advice and changes nothing.
- A name with a control character (U+0000 to U+001F, or U+007F to U+009F) gets advice of its own,
  even if it's also too long, and changes nothing. Those that are white space, such as a tab, count
  as spaces.
- The name replaces "The Hand" and "the Hand", and otherwise the word "Hand". A "Hand" in the name
  itself stays. Lines wrap by the columns that they take on the screen.
- Prayers, last words and the teachings that `book` lists use the present name. A verse uses the
  name of the night when it was written, even where it quotes a teaching.
