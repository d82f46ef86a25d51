// Games that lead to a schism, from its Challenge to each way that an ordeal can end.
import ./game { Game, world_of }
import ./kitchen { Region }
import ./player { blade_schism, played, say, train, two_schisms, verse_at }

// Cuts through the Crown and the Foot whenever they both feast, until they agree on why.
fn teach_both_faces(edit game: Game) -> Doctrine {
  for _ in 0..200 {
    faith = world_of(game).church.faith
    shared = faith.doctrines_in(:crown).filter(doctrine => faith.doctrines_in(:foot).has(doctrine))
    if shared.first_where(doctrine => doctrine.sign == :blade) is some(doctrine) { return doctrine }
    is_agreed = [Region.crown, :foot].all(face => world_of(game).plan_in(face).conduct == :feast)
    _ = say(edit game, if is_agreed { "slice heart" } else { "ignore" })
  }

  panic("the two faces never agreed")
}

// Last night's verses, by their headings, their regions and what they annotate.
fn last_night(game: Game) -> List<Text> {
  world_of(game).church.archive.verses
    .map(verse => verse.draft)
    .filter(draft => draft.evidence.to == world_of(game).today)
    .filter_map(draft => draft.on.map(on => "{draft.kind.heading}, {draft.region.title}, on {on}"))
}

test "a player can start a schism by favoring one region" {
  var game = Game(u64(each(0..5)))
  doctrine = teach_both_faces(edit game)

  // The Heart may share the doctrine too, and break away before the Foot or after it.
  while [Region.foot, :heart].any(
    other => world_of(game).church.faith.doctrines_in(other).has(doctrine)
  ) {
    train(edit game, :crown, doctrine.conduct, "slice crown", "Day")
  }

  expect say(edit game, "book").contains("Feasters, in the Crown. Denied by the ")
}

test "a new school doesn't take the name of a running schism's" {
  round = "turn, knock, turn, slice, knock, knock, turn, "
  var game = played(23729, "{round.repeat(4)}turn, knock, turn")
  book = say(edit game, "book")
  schools = book.split_text(" by the ")[1..].map(rest => "{rest.cut(',').0}")
  expect schools.size == 10 and Set.of(schools).size == 10
  expect book.contains("Kept by the Strict Singers, in the Rind.")
  expect book.contains("Kept by the Literal Singers, in the Crown.")

  schism = verse_at(edit game, 2, 10)
  expect schism.starts_with("Schism, ") and schism.contains("Literal Singers")
}

test "a schism's founders answer the anathema with a Challenge" {
  var game = played(227, blade_schism)
  chapter = say(edit game, "read 2")
  expect chapter.contains("2:4 Schism, on 2:1. Edda the Doubled of the Foot, day 7.")
  expect chapter.contains("2:5 Anathema, on 2:4.")
  expect chapter.contains("2:6 Challenge, on 2:5. Edda the Doubled of the Foot, day 7.")
  expect chapter.contains("Let there be an ordeal on day 9, and every sixth day after")
  expect chapter.ends_with("(Days 1-7: the Blade came 2 of 4 times we sang, 0 of 3 otherwise.)")
}

test "each morning gives notice of the next ordeal" {
  var game = played(227, blade_schism)
  stakes = "whether singing brings the Blade. The Old Singers keep it in the Crown, and the "
    + "Backward Singers deny it in the Foot."

  expect say(edit game, "look").ends_with("The Crown is on top. Ordeal on day 9: {stakes}")
  expect say(edit game, "ignore")
    .ends_with("The Crown is on top. Ordeal on day 9 (tonight): {stakes}")
}

test "a schism that ends before its ordeal has none" {
  var game = played(612, "knock, knock, knock, wash, wash, sniff rind, sniff rind, knock")
  expect say(edit game, "wash").contains("Ordeal on day 12: whether singing brings the Brine.")
  expect say(edit game, "wash").contains("Ordeal on day 12: whether singing brings the Brine.")

  morning = say(edit game, "wash")
  expect morning.contains("Homecoming") and not morning.lower_ascii().contains("ordeal")
  expect morning.contains("Crown feasting, to keep the Rumbling Supper")
  expect morning.contains("Foot feasting, to keep the Rumbling Supper")
  night = say(edit game, "wash")
  expect not night.contains("on 2:6") and not night.contains("ordeal of day 12")
}

test "both schools attend the ordeal, and pray against each other" {
  var game = played(227, "{blade_schism}, ignore")
  blade = Doctrine { conduct: :sing, sign: :blade }
  expect world_of(game).prayer_in(:crown) == :wager(blade)
  expect world_of(game).prayer_in(:foot) == :defiance(blade)

  morning = say(edit game, "look")
  expect morning.contains("Crown singing, for the ordeal of the Thin Hymn \"")
  expect morning.contains("Foot singing, for the ordeal of the Thin Hymn \"")
}

test "an ordeal's prayers can be answered" {
  var game = played(227, "{blade_schism}, ignore")
  (line, answered) = each(("slice crown", "Crown and Foot"), ("ignore", "Foot"))
  expect say(edit game, line).contains("A prayer is answered in the {answered}.")
}

test "a region with two ordeals attends the one whose Challenge was written first" {
  var game = played(190, two_schisms)
  morning = say(edit game, "look")
  for region in ["Crown", "Foot", "Point"] {
    expect morning.contains("{region} feasting, for the ordeal of the Dizzy Supper")
  }

  expect morning.contains("Rind singing, for the ordeal of the Dizzy Hymn \"")
  expect morning.count("Ordeal on day 16 (tonight)") == 2 and morning.count("\"") == 2 * 3
}

test "an ordeal that nobody can attend changes nothing" {
  var game = played(
    15822,
    "wash, wash, knock, knock, wash, sniff, wash, knock, knock, knock, sniff, " + "wash, knock",
  )

  night = say(edit game, "sniff")
  expect night.contains("the Brine: everyone is away at another ordeal, and the schism goes on.")
  expect night.contains("Ordeal on day 20: whether quarreling brings the Brine.")
}

test "dissenters who feel the sign return, and the schism is healed" {
  var game = played(227, "{blade_schism}, ignore")
  night = say(edit game, "slice heart")
  expect night.contains("A prayer is answered in the Crown.")
  expect last_night(game) == ["Vindication, Crown, on 2:6", "Return, Foot, on 2:6"]
  expect say(edit game, "book").contains("Blade (8 verses) Believed in the Crown and Foot.")
  expect night.contains("Day 10") and not night.contains("Ordeal on")
}

test "both schools can win an ordeal" {
  var game = played(227, "{blade_schism}, ignore")
  expect say(edit game, "slice crown").ends_with(
    "Ordeal on day 15: whether singing brings the Blade. The Old Singers keep it in the Crown, and "
      + "the Backward Singers deny it in the Foot."
  )

  expect last_night(game) == ["Vindication, Crown, on 2:6", "Refutation, Foot, on 2:6"]
}

test "both schools can lose an ordeal, and change places" {
  var game = played(227, "{blade_schism}, ignore")
  expect say(edit game, "slice foot").ends_with(
    "Ordeal on day 15: whether singing brings the Blade. The Old Singers keep it in the Foot, and "
      + "the Backward Singers deny it in the Crown."
  )

  expect last_night(game) == ["Return, Foot, on 2:6", "Defeat, Crown, on 2:6"]
}

test "a schism can go on with new sides" {
  var game =
    played(149, "slice foot{", warm".repeat(5)}, turn, warm, slice foot, warm, warm, slice foot")

  night = say(edit game, "warm")
  expect night.contains(
    "The ordeal of day 13 asks whether singing brings the Glow: it does in the Point but not in "
      + "the Crown and Heart, and the schism goes on with new sides."
  )

  expect night.contains(
    "Ordeal on day 19: whether singing brings the Glow. The Literal Singers keep it in the Point, "
      + "and the Patient Singers deny it in the Crown and Heart."
  )
}

test "a doctrine whose last keepers lose is abandoned" {
  last_two = each("ignore, ignore", "ignore, slice point", "ignore, wash", "ignore 2")
  var game = played(227, "{blade_schism}, {last_two}")
  expect last_night(game).first_items(2) == ["Refutation, Foot, on 2:6", "Defeat, Crown, on 2:6"]
  expect say(edit game, "book").contains("Singing brings the Blade (8 verses) Abandoned.")
  expect not say(edit game, "look").contains("Ordeal")
}

test "the narrator says how the ordeal came out" {
  var game = played(227, "{blade_schism}, ignore")
  (line, told) = each(
    ("slice heart", "it does in the Crown and Foot, and the schism is healed"),
    (
      "slice crown",
      "it does in the Crown but not in the Foot, and both schools go home in triumph",
    ),
    ("slice foot", "it does in the Foot but not in the Crown, and the two schools change places"),
    ("ignore 30", "it doesn't in the Crown and Foot, and the doctrine is abandoned"),
  )

  expect say(edit game, line)
    .contains("The ordeal of day 9 asks whether singing brings the Blade: {told}.")
}

test "a returning region gives up a doctrine of the same sign" {
  var game = played(1732, "knock, turn, knock, knock, turn, warm, knock, turn, knock, knock, knock")
  expect last_night(game).has("Farewell, Foot, on 3:1")
  book = say(edit game, "book")
  expect book.contains("Thunder (11 verses) Believed in the Crown, Foot and Heart.")
  expect book.contains("Feasting brings the Thunder (2 verses) Abandoned.")
}

test "a returning region gives up both of a doctrine's rivals" {
  var game = played(
    11407,
    "slice crown, slice, slice crown, slice, slice crown, slice crown, slice, "
      + "slice, slice crown, slice crown, slice, slice, slice, slice crown",
  )

  expect last_night(game)[2..] == ["Farewell, Crown, on 3:1", "Farewell, Crown, on 4:1"]
  expect world_of(game).church.faith.doctrines_in(:crown)
    == [Doctrine { conduct: :feast, sign: :blade }]
}

test "a doctrine that's set aside makes no dissenter, and keeps its ordeal days" {
  var game = played(190, two_schisms)
  expect say(edit game, "turn").ends_with(
    "is on top. Ordeal on day 22: whether singing brings the Overturning. The Old Singers keep it "
      + "in the Rind, and the Free Singers deny it in the Crown."
  )

  expect say(edit game, "book")
    .contains("Overturning (11 verses) Believed in the Crown, Foot and Point.")
}

test "a schism ends if its last keepers set the doctrine aside" {
  var game = played(
    2045,
    "chill, chill, turn, turn, slice heart, slice heart, turn, chill, turn, "
      + "chill, chill, slice heart",
  )

  expect say(edit game, "look").contains("whether tunneling brings the Overturning")
  expect not say(edit game, "chill").contains("whether tunneling brings the Overturning")
  expect say(edit game, "book").contains("Tunneling brings the Overturning (7 verses) Abandoned.")
}

test "a doctrine survives if one region returns to it as its last keepers set it aside" {
  var game = played(
    19685,
    "slice foot, slice heart, slice heart, wash, slice heart, wash, slice foot, "
      + "slice foot, slice foot, slice heart, slice heart, slice foot, slice foot, slice heart, "
      + "slice foot, wash, wash",
  )

  expect say(edit game, "book").contains("Singers, in the Heart. Denied by the Allegorical Singers")
  expect say(edit game, "slice heart").count("the schism is healed") == 2
  expect say(edit game, "book")
    .contains("Singing brings the Blade (7 verses) Believed in the Crown.")
}
