# Notes

## Rules that must always hold
1. Worms believe a doctrine only if its coincidence really happened to them.
2. Every count that a worm cites is correct.
3. Worms know nothing of an act that never reached their part of the cheese. That night is the
   Stillness to them, as any other miss would be. The act can reach their conduct, prayers and
   beliefs only as news of a coincidence that they have met twice themselves:
   - who believes or denies it, which may lower the bar for taking it up, or end their dissent
   - whether it holds for each of those believers, which may cost it their patience
   - when it was revealed, which sets its ritual day, and its turn when two rituals clash
   - the days of its ordeals, and which Challenge was written first when two ordeals clash.

   The book is shared, so the act may also change the numbers, headings and wordings of their
   verses, the names of their schools, and which of their remarks are written and later glossed.
4. Old scripture is annotated, and never rewritten or removed. Each verse has a number of its own,
   and a note is on an earlier verse of the same chapter.
5. Worms split into schools only when a doctrine has failed in one region and holds in another.
6. Looking, reading and mistyping never change the game.
7. A region's verdict depends only on its own school and on what it felt itself that night. It never
   tells what another region felt.
8. Ordeals are held on just the days that their Challenge announced, and only while their schism
   lasts.
9. Nobody changes sides at an ordeal without a verse that says so, with correct counts.
10. A name changes nobody's conduct or beliefs, no count, and no choice among wordings.
11. What a note quotes is printed in the verse that it annotates, whatever the player's name. A
    verse's count is part of it, and quotation marks in a name quote nothing.
12. Nothing that's typed makes the game print a control character, other than the end of a line.

## Other rules
These add to SPEC.md and README.md, which explains the terms.

### Taking up a doctrine
- Sages weigh the last 14 days. For each conduct, they consider only the sign that followed it last.
- A coincidence becomes doctrine if it happened at least twice, on two thirds of the days with that
  conduct, and at a higher rate than on other days. Half is enough if another region believes it.
  The Stillness needs three hits, and has to have come on fewer than half of the other days.
- Of several such coincidences, a region takes the one with the most hits beyond chance, and at most
  one in a night.
- A region holds at most two doctrines, which share neither a conduct nor a sign.
- A doctrine with no believer left is abandoned. It can be revived on fresh evidence, in its old
  chapter.

### Rituals and prayers
- If two of a region's rituals fall on one day, it keeps one of them.
- On a ritual's day its dissenters protest, unless they have a ritual of their own to keep. They do
  something that no ritual they deny asks for that day. If their bans leave no such thing, they
  avoid just the oldest of those rituals.
- The Cold, Overturning, Thunder and Blade are dreaded, and the other signs are welcome. A third of
  temptations break a ban.
- A prayer for a sign is answered when its region feels that sign. A plea to be spared one, or to
  "try leaving off" one that comes every night, is answered by any night without it. "Let it speak
  up" is answered by any act that reaches the region, and no other prayer can be. The narrator lists
  each region that's answered, whether or not the morning quoted it, except on `ignore N` and `eat`.

### Schisms
- A region that gives up a doctrine during its schism joins the dissenters, even if the doctrine
  then holds nowhere, unless it's the last keeper or is writing a Farewell.
- A schism needs a region that already believes the doctrine where it holds. If its last believers
  give it up on the night that another region takes it up, that's a recantation and a revival.
- A new schism's schools take names that no school of a running schism has. Names take turns, and a
  school whose name is in use takes the next that's free, with its teaching if it's a dissenting
  one. That teaching isn't a doctrine, and rests on no coincidence.
- A schism ends when its last dissenters return, which heals it, or when its last keepers give the
  doctrine up, lose an ordeal or set it aside, which abandons it. Until then it keeps its schools'
  names and its ordeal days, even if the sides change places. Then the names are free again.

### Ordeals
- The region that founds a schism writes its Challenge in answer to the keepers' Anathema. It names
  the doctrine's first ritual day that's at least two days later.
- Each morning, and `look`, says which face is on top, and gives each schism's next ordeal, with its
  day, its doctrine and the regions on each side.
- An ordeal goes ahead without the regions that are at another, even if nobody comes.
- Keepers pray for the sign, even a dreaded one, and dissenters pray that it stay away. The morning
  quotes a prayer from each school that attends, and at least two in all.
- A verdict is a note on the Challenge. A keeper stays (Vindication) or joins the dissenters
  (Defeat). A dissenter returns to the keepers (Return) or stays (Refutation).
- A Return counts back to the sign's previous coming after that conduct, so it cites two
  coincidences. A Defeat counts the failures since the last one. The other verses of an ordeal count
  the last 14 days.
- A returning region gives up any doctrine that shares the conduct or the sign, or else, if it holds
  two, the one that it has held longer without a break. Each gets a Farewell, a note on the verse in
  which the region last took it up.
- A night's verdicts and Farewells all take effect together. The narrator then says how each ordeal
  came out, during `ignore N` too, and the night's usual changes of mind come after that.

### The book
- A Revival speaks of a recantation only after a Recantation in its chapter. A former believer's
  Conversion doesn't claim that it never wrote of the doctrine.
- A night with no verdict and no change of mind gets at most one verse: a sign's first coming, a new
  sage's note on an old verse, an excuse for a failure, a run of 7, 40 or 365 like nights, or now
  and then a routine remark.
- A region gets a new sage every 30 days, and whenever the Blade reaches it. A sage studies only its
  own region's verses, and only the player reads the whole book.
- After `ignore N` for several nights, the latest four new verses are shown. The rest are in the
  book.

### Commands and names
- Commands ignore case. Apart from `call me`, they drop words such as "the" and "cheese", but only
  `read` and `book` drop "chapter". Any other command that has it gets advice.
- A blank line does nothing, and the end of the input quits.
- Slicing never uses the cheese up.
- A name is the rest of the line, with no white space at its ends, and one space for each run of it
  inside, even if that's a control character such as a tab. It's printed as typed, except that a
  first letter from a to z becomes a capital. "The Hand", in any case, takes the name back.
- A name's characters are counted as a reader would, so "ë" is one however it's encoded. A missing,
  blank or overlong name, or `call` without `me`, gets advice. One with a control character (U+0000
  to U+001F, or U+007F to U+009F) gets advice of its own, even if it's also too long.
- The name replaces "The Hand" and "the Hand", and otherwise the word "Hand". A "Hand" in the name
  itself stays. Lines wrap by the columns that they take on the screen.
- All five regions learn a name at once. Prayers, last words and the teachings that `book` lists use
  the present name, but a teaching that a verse quotes keeps that verse's.
