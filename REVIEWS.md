# Reviews

## 2027-01-07: the whole game, after names were added (2eb70f0)
No bug was found.

### What was tried
All of it was on the built program.
- **Whole games.** 3,000 games of 250 nights, by a player who provokes schisms and keeps changing
  names, were compared with a separate model written from NOTES.md and `help`. Every count, ritual,
  change of mind, ordeal day, verdict and Farewell agreed. No verse or prayer named an unfelt sign,
  and `read all` gave each verse as it was first printed. The games had 22,412 schisms, 7,701 days
  with more than one ordeal, and 2,019 ordeals that nobody attended.
- **Neglect.** In 400 games, `ignore N` left the same book as N single nights.
- **Names.** The ticket's cases, every Unicode character as a line and as a name, 20 and 21
  characters, wide letters, joined emoji, a million accents on one letter, bytes that aren't UTF-8,
  and names with "Hand" in them.
- **Other input.** Chapters, nights and seeds out of range, and the game piped into itself.
- **Size.** 300,000 acts, 12,000 names, a million ignored nights and then `read all` took 10 seconds
  and about 460 MB, for 625,629 verses.

### For the owner to decide
None of these breaks a rule in NOTES.md, but a player could mind them.
1. **An act that misses a region can still change its mind.** Cheese 402:
   `sniff crown, warm, warm, warm, sniff crown, warm`. The last `warm` reaches only the Crown and
   Point, yet the Heart founds a schism that night. With `ignore` in its place, the Heart goes on
   believing. NOTES.md allows this as news (rule 3), and schisms need something like it. The
   strictest reading of "worms know nothing of acts that never reached their part" doesn't.
2. **Old verses keep the old name.** Cheese 5: `chill, ignore, chill, call me Gerald, read 2` still
   says "The Hand thinks of nothing but us". This is the open question in NOTES.md. It follows
   SPEC.md, and I would keep it.
3. **A name may hold control characters, and its verses keep them for good.** A left arrow pressed
   while typing arrives as ESC `[D`. Cheese 5: `call me Ger<ESC>[Dald, chill, call me Gerald, read 1`
   still sends that code to the terminal in verse 1:1. The ticket does say "printed as typed". Should
   such a name be refused?
4. **The narrator's account of an ordeal can be out of date by morning.** Cheese 862:
   `slice crown, slice rind, slice crown, knock, knock, turn, ignore, knock, slice rind, slice crown,
   turn, sniff rind, knock, turn, warm`. It says "the doctrine is abandoned", and the Heart revives
   it in 2:8 on the same night. Likewise a "healed" schism can split again, and one that "goes on"
   can end. NOTES.md puts the account before the night's other changes of mind, and the verses do
   tell of them. It happened 70 times in the 750,000 nights above.
5. **A game isn't saved.** `quit`, `eat` or a stray Ctrl-D loses the book without asking. Only the
   seed and the same commands bring it back.

## 2027-01-07: a second look, where the first didn't go (9385ca4)
No bug was found.

### What was tried
All of it was on the built program.
- **Whether the words are true.** In 4,000 games of about 200 nights, with `listen` every morning,
  what prayers say of the past ("last time we sang", "we felt nothing last night") agreed with the
  speaker's own days. So did each Wonder, Chronicle, Fulfillment, Explanation and Difficulty. Plain
  requests to send or withhold a sign were called answered just when they were. Sages changed on
  time, the Blade ate the one in office, and 33.4% of temptations broke a ban.
- **What the tickets said must not change.** In 1,000 games with no name, the output was byte for
  byte that of the build before names (3327002). Up to the first ordeal, their conduct and beliefs
  were those of the build before ordeals (2a8508e). That ticket's eight cases still end as it says.
- **Live play.** On a terminal and through pipes, each answer came before the next line was typed.
  Resizing, suspending, a slow reader, Ctrl-D in mid-line and a letter split over two reads lost
  nothing. A cheese picked at random replayed from its printed number.
- **Command files.** CRLF, a byte order mark, no last newline, a NUL and a line of 50 MB. Unreadable
  input and a full disk each gave a message and a failing exit code.
- **Size.** A schism of 400,000 nights, and then `read all`, took 10 seconds, with 133,334 notes on
  one verse. Up to five schisms ran at once in the games above.

### For the owner to decide
None of these changes a count or a belief, and some may pass as jokes.
1. **A verse can misreport the book.** Cheese 104: `sniff crown`, then `slice crown` four times.
   Gloss 2:2 asks of 2:1 'Why is it written "singing"?', but 2:1 doesn't have that word. That was so
   for 3,126 of the 7,382 glosses with this wording. Less often, a Revival speaks of "the
   recantation" in a chapter that has no Recantation, or a region converts from "ignorance" to a
   doctrine that it revealed itself.
2. **Two prayers ask for something, and are never called answered.** Cheese 28: `wash, wash, wash,
   listen`. The Crown prays "Try leaving off the Brine for a night". `slice point` does so, and the
   narrator says nothing of it. NOTES.md says that "a plea to be spared a sign is answered by any
   night without it", but goes on to speak of the doctrine, so I read it as covering believers only.
   Cheese 0: `listen, slice point` likewise doesn't answer the Point's "let it speak up".
3. **`exit chapter` ends the game without a word.** "Chapter" is dropped as filler, so a player who
   types that after `read 2`, meaning to close the book, loses it.
4. **Names come round again.** Cheese 5: `slice` 66 times eats Mim the Moist on the first night and
   again on the last. Two schisms can also have a school of the same name at once, which happened on
   20 of 803,128 mornings.

The owner has already answered two of the first review's points, in the ticket on ordeals (2a8508e).
It accepts that a split depends on news from elsewhere (point 1), and says "Saving isn't wanted"
(point 5).
