# Reviews

## 2027-01-07: the whole game, after names were added (2eb70f0)
No bug was found.

### What was tried
All of it was on the built program.
- **Whole games.** 3,000 games of 250 nights, by a player who provokes schisms and keeps changing
  names, were compared with a separate model written from NOTES.md and `help`. Every count, ritual,
  change of mind, ordeal day, verdict and Farewell agreed. No verse or prayer named an unfelt sign,
  and `read all` gave each verse as it was first printed. The games had 22,412 schisms, 7,701 days
  with more than one ordeal, and 2,019 ordeals that nobody attended.
- **Neglect.** In 400 games, `ignore N` left the same book as N single nights.
- **Names.** The ticket's cases, every Unicode character as a line and as a name, 20 and 21
  characters, wide letters, joined emoji, a million accents on one letter, bytes that aren't UTF-8,
  and names with "Hand" in them.
- **Other input.** Chapters, nights and seeds out of range, and the game piped into itself.
- **Size.** 300,000 acts, 12,000 names, a million ignored nights and then `read all` took 10 seconds
  and about 460 MB, for 625,629 verses.

### For the owner to decide
None of these breaks a rule in NOTES.md, but a player could mind them.
1. **An act that misses a region can still change its mind.** Cheese 402:
   `sniff crown, warm, warm, warm, sniff crown, warm`. The last `warm` reaches only the Crown and
   Point, yet the Heart founds a schism that night. With `ignore` in its place, the Heart goes on
   believing. NOTES.md allows this as news (rule 3), and schisms need something like it. The
   strictest reading of "worms know nothing of acts that never reached their part" doesn't.
2. **Old verses keep the old name.** Cheese 5: `chill, ignore, chill, call me Gerald, read 2` still
   says "The Hand thinks of nothing but us". This is the open question in NOTES.md. It follows
   SPEC.md, and I would keep it.
3. **A name may hold control characters, and its verses keep them for good.** A left arrow pressed
   while typing arrives as ESC `[D`. Cheese 5: `call me Ger<ESC>[Dald, chill, call me Gerald, read 1`
   still sends that code to the terminal in verse 1:1. The ticket does say "printed as typed". Should
   such a name be refused?
4. **The narrator's account of an ordeal can be out of date by morning.** Cheese 862:
   `slice crown, slice rind, slice crown, knock, knock, turn, ignore, knock, slice rind, slice crown,
   turn, sniff rind, knock, turn, warm`. It says "the doctrine is abandoned", and the Heart revives
   it in 2:8 on the same night. Likewise a "healed" schism can split again, and one that "goes on"
   can end. NOTES.md puts the account before the night's other changes of mind, and the verses do
   tell of them. It happened 70 times in the 750,000 nights above.
5. **A game isn't saved.** `quit`, `eat` or a stray Ctrl-D loses the book without asking. Only the
   seed and the same commands bring it back.
