// The words of the book. A wording names only its own verse's sign, and gives no number: every
// count comes from `cited`, and every date from `appointment`.
import ./annals { Conduct, Doctrine, Tally }
import ./kitchen { Sign }
import ./page { Page }
import ./verse { Verse }

pub fn show_verse(edit page: Page, verse: Verse) {
  draft = verse.draft
  subject = if draft.on is some(earlier) { ", on {earlier}" } else { "" }
  lead = "{"{verse.citation}".pad_end(5)} "
  author = "{verse.sage} of the {draft.region.title}"
  page.paragraph("{draft.kind.heading}{subject}. {author}, day {draft.evidence.to}.", lead)

  indent = " ".repeat(lead.size)
  rubric = match draft.ordeal {
    some(day) => appointment(day)
    none => if draft.kind == :revelation { rubric_of(verse) } else { "" }
  }

  page.paragraph(verse.name.put_in("{chosen(wordings(verse), verse)} {rubric}"), indent)
  page.paragraph("({cited(draft.evidence)})", indent)
}

pub fn stated(doctrine: Doctrine) -> Text {
  "{doctrine.conduct.gerund} brings the {doctrine.sign.title}"
}

pub fn cited(tally: Tally) -> Text {
  span = if tally.to - tally.from == 1 {
    "Day {tally.to}"
  } else {
    "Days {tally.from + 1}-{tally.to}"
  }

  Doctrine { conduct, sign } = tally.doctrine
  ours = "{span}: the {sign.title} came {tally.hits} of {tally.trials.with_noun("time")}"
  others = if tally.other_days() == 0 {
    ""
  } else {
    ", {tally.other_hits} of {tally.other_days()} otherwise"
  }

  "{ours} we {conduct.past}{others}."
}

pub fn ritual_name(doctrine: Doctrine) -> Text {
  "the {ritual_adjective(doctrine.sign)} {ritual_noun(doctrine.conduct)}"
}

table ritual_adjective(sign: Sign) -> Str {
  :stillness   => "Quiet"
  :cold        => "Shivering"
  :glow        => "Golden"
  :overturning => "Dizzy"
  :brine       => "Salt"
  :thunder     => "Rumbling"
  :blade       => "Thin"
  :breath      => "Fragrant"
}

table ritual_noun(conduct: Conduct) -> Str {
  :tunnel  => "Procession"
  :sing    => "Hymn"
  :quarrel => "Disputation"
  :feast   => "Supper"
}

fn chosen(choices: [Text], verse: Verse) -> Text { choices[verse.phrasing % choices.size] }

fn appointment(first_day: Size) -> Text {
  "Let there be an ordeal on day {first_day + 1}, and every sixth day after, until it is settled."
}

// How a revelation institutes its ritual.
fn rubric_of(verse: Verse) -> Text {
  doctrine = verse.draft.doctrine()
  ritual = ritual_name(doctrine)
  act = doctrine.conduct.present
  manner = chosen(
    [
      "backward",
      "in order of length",
      "with a crumb upon the head",
      "in a ring, each holding the tail before",
      "with both ends bowed",
      "slowly, and without enjoying it",
      "wearing a little mold",
    ],
    verse,
  )

  if doctrine.sign.is_welcome {
    "Let us keep {ritual} every third day, and {act} {manner}."
  } else {
    "Let none {act}, save every third day at {ritual}, {manner}, to get it over with."
  }
}

// A wording is chosen without a look at the book, so it has to be true whatever came before. It may
// quote only `acted` and `sign`, which every verse of its chapter prints in its count.
fn wordings(verse: Verse) -> List<Text> {
  doctrine = verse.draft.doctrine()
  law = stated(doctrine)
  act = doctrine.conduct.present
  acted = doctrine.conduct.past
  acting = doctrine.conduct.gerund
  sign = doctrine.sign.named()
  ritual = ritual_name(doctrine)
  match verse.draft.kind {
    :revelation => if doctrine.sign.is_welcome {
      [
        "Rejoice, worms, for {law}. The Hand has no greater pleasure than to watch us {act}.",
        "Why does {sign} come? Because we {act}. It is humbling to be so important.",
        "I have lain awake and counted, and {law}. For this was the Cheese curdled.",
        "Let it be gnawed into every wall that {law}. We have been earning it all along.",
        "The Hand is not hard to please. We {acted}, and it sent {sign}. Such is the bargain.",
      ]
    } else {
      [
        "Woe to us, for {law}. We did it to ourselves, and some of us enjoyed it.",
        "Do not ask why the Hand sends {sign}. Ask rather who has been {acting}.",
        "I have counted, and I wish I had not: {law}. Nothing we do is too small to be noticed.",
        "We {acted}, and {sign} fell upon us. Only a fool would call that a coincidence.",
        "Hear, worms: {law}. The Hand thinks of nothing but us, and it is disappointed.",
      ]
    }
    :conversion => [
      "Pilgrims tell us that {law}. We laughed, and then we looked in our own annals.",
      "Here too {law}. We understand it better than anyone, but are too modest to say so.",
      "We accept that {law}, though the pilgrim who talked us into it ate a great deal.",
      "We were getting {sign} anyway. Our {acting} may as well have the credit.",
      "It is taught abroad that {law}. For once the foreigners are right.",
      "Our own skins bear witness that {law}. Count us among the faithful.",
    ]
    :revival => [
      "The old ones said that {law}, and were laughed at. Let the laughers now apologize.",
      "We found this teaching in a disused tunnel, and behold, it works. Restore {ritual}.",
      "After all, {law}. Its abandonment is to be understood as a test.",
      "What was given up was only sleeping, for {law}. We never really doubted it.",
    ]
    :fulfillment => [
      "We {acted}, and {sign} came. Let the doubters explain that, if we can find any.",
      "Again it is shown that {law}. It would be vulgar to say that we told you so.",
      "A worm asked me, could it be chance? I showed him the count, and he went away and wept.",
      "As it was written, so it fell out. Note that the {acting} was especially fine.",
      "Behold {sign}, on time. Some think the Hand is free to refuse, but they are mystics.",
      "Does the Hand send {sign} because we {act}, or do we {act} because it will? Yes.",
      "How small we are, and yet how entirely responsible for {sign}.",
    ]
    :explanation => if doctrine.sign.is_welcome {
      [
        "We {acted}, and {sign} did not come. Someone at the back was only pretending.",
        "The text says that {law}. It does not say when.",
        "No {doctrine.sign.title} came. The Hand withholds it so that we may have the joy of "
          + "{acting} for nothing.",
        "I hold that {sign} did come, but so finely that none of us felt it.",
        "That was not {acting} in the sense that the verse intends. {flaw(doctrine.conduct)}",
      ]
    } else {
      [
        "We {acted}, and were spared {sign}. This is mercy, and so proves the rule.",
        "No {doctrine.sign.title} came. The Hand is letting us think about what we have done.",
        "The text says that {law}. That it did not is a sign that we are in far worse trouble.",
        "Our prayer turned {sign} aside. So the doctrine is true, and we are also very good.",
        "We escaped {sign} on a technicality. {flaw(doctrine.conduct)}",
      ]
    }
    :difficulty => [
      "We did not {act}, and yet {sign} came. Someone has been {acting} in secret.",
      "It is objected that {sign} came without {acting}. I answer that we were thinking about it.",
      "This {doctrine.sign.title} was left over from some earlier {acting}.",
      "The text says that {law}. It does not say that nothing else does. Read more carefully.",
      "This time {sign} came first. We now owe the Hand some {acting}.",
    ]
    :gloss => [
      "My teacher is gone, so I may say it: this verse is perfect, and its author did not "
        + "understand it.",
      "Why is it written \"{acted}\"? To exclude not {acting}. Why \"{sign}\"? For emphasis.",
      "I have read this verse from both ends, as a worm should, and it comes out the same.",
      "The author seems to mean that {law}. But so plain a meaning must be hiding something.",
      "A worm has sat on this verse, and left a stain. Some hold the stain to be the deepest part.",
      "On taking office I counted afresh. Any difference from the old count is a mystery.",
    ]
    :retrospect => [
      "We no longer hold that {law}. Still, the verse is very well spelled.",
      "The young ask why we do not gnaw this verse out. Because then who would be wrong?",
      "By \"{sign}\" the ancients meant something that we have lost, such as being right.",
      "My elders kept {ritual}. We smile at them now, as nobody will ever smile at us.",
      "I find nothing to correct in this verse except what it says.",
    ]
    :wonder => [
      "{wonder(doctrine.sign)} We name it {sign}. We had been {acting}, but draw no conclusion.",
      "{wonder(doctrine.sign)} This was {sign}, and some Hand did it. Could it be the {acting}?",
      "{wonder(doctrine.sign)} Let it be called {sign}, and let everyone think what they did.",
      "{wonder(doctrine.sign)} So there is such a thing as {sign}, and it has noticed us.",
    ]
    :chronicle => if doctrine.sign == :stillness {
      [
        "Night after night, nothing. We tried {acting}, and that was not it either.",
        "Nothing continues to happen. Some call this an absence, and some a very slow presence.",
        "The Stillness goes on. Either we are forgotten, or we are trusted.",
        "I was appointed to record events. I would like it recorded that I was ready.",
      ]
    } else {
      [
        "Whatever we do, {sign} comes. The young think that it is simply what night is.",
        "This is the Age of {sign}. We tried {acting}, and it made no difference, which hurt.",
        "Always {sign}. The Hand has only one word, and is saying it louder.",
      ]
    }
    :misgiving => [
      "We {act}, and no {doctrine.sign.title} follows. We say nothing against those who still wait.",
      "We have not left the faith. We have merely stopped attending {ritual}.",
      "It may be that {law} somewhere. We have other things to chew.",
      "We set down {ritual} for a moment, and cannot now think where we put it.",
      "Our own annals have become embarrassing. Let others teach that {law}.",
    ]
    :recantation => [
      "It is not so that {law}. Let the old verses stand, so the young may see how sure we were.",
      "We were wrong, and {ritual} is abolished. It must be something else that we did.",
      "The Hand has lost interest in our {acting}. Our next doctrine will be correct.",
      "We are tired of teaching that {law}. Strike out nothing, but read it as poetry.",
      "We {acted}, and {sign} stayed away. The covenant has evidently been fulfilled, and is over.",
    ]
    :schism => {
      Sides { keepers, dissenters, teaching } = sides(verse)
      [
        "Here it fails. Let the {keepers} go on dreaming. We are the {dissenters}, and we teach "
          + "that {teaching}.",
        "We {acted}, and where was {sign}? The truth is that {teaching}. We are the {dissenters} "
          + "now, and have walled up the tunnel to the {keepers}.",
        "They still believe it, which is just like the {keepers}. Henceforth we are "
          + "the {dissenters}, who know that {teaching}.",
      ]
    }
    :anathema => {
      Sides { keepers, dissenters, .. } = sides(verse)
      [
        "Here {law}, and no mistake. If it fails the {dissenters}, they are {acting} wrong.",
        "May the {dissenters} dry out. We {keepers} felt {sign} with our own skins.",
        "We {keepers} do not hate the {dissenters}. We only observe that it works for good worms.",
        "Let no worm share a crumb with the {dissenters}, for we {acted}, and {sign} came.",
      ]
    }
    :challenge => {
      Sides { keepers, dissenters, .. } = sides(verse)
      [
        "We have read the anathema, and eaten it. If {law}, let the {keepers} do it while we "
          + "watch.",
        "The {keepers} are very brave on parchment. Let us all {act}, and see who gets {sign}.",
        "We {dissenters} will {act} just once more, and only to show that nothing comes of it.",
        "We would throw down a glove before the {keepers}, but it is the Hand that has the gloves.",
        "Let the Hand judge between us and the {keepers}. It can hardly have anything else to do.",
      ]
    }
    :vindication => {
      Sides { keepers, dissenters, .. } = sides(verse)
      [
        "We {acted}, and {sign} came. We remain {keepers}, and will take apologies in order of "
          + "length.",
        "Behold {sign}, as advertised. We stay with the {keepers}. It is wrong to gloat, so we "
          + "shall do it slowly.",
        "It is proved that {law}. We are still {keepers}, and are having this verse read aloud at "
          + "the wall of the {dissenters}.",
        "We were never worried, and the puddle is condensation. We felt {sign}, and {keepers} we "
          + "remain.",
        "The Hand was asked a plain question, and answered with {sign}. We stay {keepers}, and "
          + "only wish that we had knees to slap.",
      ]
    }
    :defeat => {
      Sides { keepers, dissenters, teaching } = sides(verse)
      [
        "We {acted} in front of everybody, and no {doctrine.sign.title} came. We join the "
          + "{dissenters}, by the back tunnel.",
        "We waited up all night for {sign}, in our best mold. We are {dissenters} now, and do not "
          + "wish to discuss it.",
        "We asked for the best of three, and were refused. Very well, we join the {dissenters}: "
          + "{teaching}.",
        "No {doctrine.sign.title}. We leave the {keepers} for the {dissenters}, and would like "
          + "the anathema back, if nobody is using it.",
        "We said that if {sign} did not come we would eat our words. They need salt. Count us "
          + "among the {dissenters}.",
      ]
    }
    :returning => {
      Sides { keepers, dissenters, teaching } = sides(verse)
      [
        "We {acted} as badly as we could, and {sign} came anyway. We return to the {keepers}.",
        "We were halfway through our victory speech when {sign} arrived. The other half is that we "
          + "rejoin the {keepers}.",
        "When we taught that {teaching}, we were being quoted out of context. We have felt {sign}, "
          + "and are {keepers} again.",
        "That was {sign}. We tried calling it something else, but the young had seen. We go back "
          + "to the {keepers}.",
        "So {law}. We return to the {keepers}, and have never heard of any {dissenters}.",
      ]
    }
    :refutation => {
      Sides { keepers, dissenters, teaching } = sides(verse)
      [
        "We {acted}, and no {doctrine.sign.title} came. We remain {dissenters}, and have never "
          + "enjoyed going without so much.",
        "Where was {sign}? We looked under everything. We stay {dissenters}, and the {keepers} "
          + "may come and look too.",
        "No {doctrine.sign.title}, just as we foretold. It follows that {teaching}. We stay "
          + "{dissenters}, and there will be a parade.",
        "We gave {sign} every chance, and even left a tunnel open. We are still {dissenters}, only "
          + "louder.",
        "We felt no {doctrine.sign.title} at either end. We stay with the {dissenters}, and shall "
          + "be humble about it at great length.",
      ]
    }
    :farewell => [
      "We no longer teach that {law}. It has done nothing wrong, but a worm has only so much head.",
      "An old doctrine has moved back in, and needs the room. We give up {ritual}.",
      "We set aside the teaching that {law}. It is not the teaching, it is us.",
      "Free to a good home: the doctrine that {law}. We have gone back to a former one.",
      "We give up {ritual}, with thanks. One cannot be right about everything at once.",
    ]
    :defection => {
      Sides { keepers, dissenters, teaching } = sides(verse)
      [
        "We have called the {dissenters} many things, and we now ask to join them.",
        "It has failed us too. We leave the {keepers}, and have always felt that {teaching}.",
        "The {dissenters} have the better argument, and they need not keep {ritual}.",
      ]
    }
    :homecoming => {
      Sides { keepers, dissenters, .. } = sides(verse)
      [
        "We were {dissenters}, but {sign} has found us out. Is there room among the {keepers}?",
        "It seems that {law} after all. We ask the {keepers} not to make that face.",
        "We return to the {keepers}. We only joined the {dissenters} to keep an eye on them.",
      ]
    }
    :surrender => {
      Sides { keepers, dissenters, teaching } = sides(verse)
      [
        "We are the last of the {keepers}, and it has failed us too. The schism is over. The "
          + "{dissenters} are being unbearable about it.",
        "The {keepers} are no more. It may well be that {teaching}. Unwall the tunnels.",
        "We {keepers} yield to the {dissenters}, who must now find something else to be against.",
      ]
    }
  }
}

table wonder(sign: Sign) -> Str {
  :stillness   => "Nothing happened."
  :cold        => "The walls grew hard, a great hum filled the world, and our thoughts slowed."
  :glow        => "The walls softened and wept butter, and every worm felt understood."
  :overturning => "The floor became the ceiling, and the lowly were raised up, and fell off."
  :brine       => "A sea passed along the edge of the world, and it tasted like a good idea."
  :thunder     => "The world was struck from without, as though someone wished to be let in."
  :blade       => "A bright wall came down, and what lay beyond it was taken up, tunnels and all."
  :breath      => "A wind drew through every tunnel, outward, and then came a thoughtful pause."
}

table flaw(conduct: Conduct) -> Str {
  :tunnel  => "The tunnels bent to the left."
  :sing    => "The basses were flat."
  :quarrel => "One of us conceded a point."
  :feast   => "Somebody left a bit."
}

data Sides { keepers: Text, dissenters: Text, teaching: Text }

fn sides(verse: Verse) -> Sides {
  schism = verse.draft.schism else panic("a verse about a schism records which one")
  doctrine = verse.draft.doctrine()
  Sides {
    keepers: schism.keepers(doctrine),
    dissenters: schism.dissenters(doctrine),
    teaching: schism.teaching(doctrine),
  }
}
