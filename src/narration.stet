// What the narrator tells the player. Unlike the worms, the narrator sees the whole kitchen.
import ./church { Outcome }
import ./kitchen { Act, Cheese, Region }
import ./name { Name }
import ./page { Page, listed }
import ./scripture
import ./world { World }

pub const introduction = """
  There is a wedge of cheese in your kitchen, and there are worms in it. They
  live in its two faces (the Crown and the Foot), its thin end (the Point), its
  back (the Rind) and its middle (the Heart). They have never heard of kitchens.

  Each day, see what they are up to. Each night, do something to the cheese:
  chill, warm, turn, wash, knock, slice, sniff or ignore. "help" says more.
  """

pub const help = """
  Each of these takes a night, and reaches only part of the cheese:
    chill          the top, Point and Rind. A second night running, everywhere
    warm           the top and Point. A second night running, Rind and Heart too
    turn           all but the Heart, and the other face is then on top
    wash           the Crown, Foot and Rind
    knock          the Crown, Heart and Foot
    slice [PART]   the Point, or PART. A cut to the Heart crosses both faces
    sniff [PART]   the Rind, or PART. No nose reaches the Heart
    ignore [N]     nowhere, for one night or for N
    eat            everywhere, and that is the end
  These take no time:
    look           what the worms are doing today
    listen         all of today's prayers, and not just the loudest
    book           the chapters of their scripture, and who believes each
    read N         chapter N with all its commentary, or "read all"
    annals PART    all that one part has done and felt
    call me NAME   tell the worms your name, or go back to "the Hand"
    help, quit

  To found a religion, do the same thing whenever the worms do the same thing.
  To split one, keep your side of the bargain with only some of its believers.

  A schism leads to an ordeal, on the day that its Challenge names and on every
  sixth day after. Each morning gives notice. Both schools do the disputed
  thing, and you decide who feels the sign that night. Whoever feels it keeps
  the doctrine or returns to it, and whoever doesn't denies it. So both schools
  can win, and both can lose. With no keepers left the doctrine is abandoned,
  and with no dissenters the schism is healed.
  """

pub fn regions_listed(regions: [Region]) -> Text {
  "the {listed(regions.map(region => "{region.title}"))}"
}

// `world` is the world as it was before the act.
pub fn tell_act(edit page: Page, world: World, act: Act) {
  cheese = world.cheese
  reached = Region.all.filter(region => cheese.is_reached(region, act))
  where_felt = if reached.is_empty() {
    "Nobody feels a thing."
  } else {
    "It is felt in {regions_listed(reached)}."
  }

  page.paragraph("{deed(cheese, act)} {where_felt}")
  if act is :slice(_) {
    eaten = reached.map(region => world.church.lineage.sage(region))
    page.paragraph("You eat it, and {listed(eaten)} with it. Sages are easily replaced.")
  }

  granted = world.granted_by(act)
  if not granted.is_empty() {
    page.paragraph("A prayer is answered in {regions_listed(granted)}.")
  }
}

pub fn tell_neglect(edit page: Page, nights: Int) {
  page.paragraph("You forget about the cheese for {nights.with_noun("night")}.")
}

pub fn tell_name(edit page: Page, name: Name) {
  page.line(name.put_in("The worms will call you the Hand."))
}

pub fn tell_ordeal(edit page: Page, outcome: Outcome) {
  question = "whether {scripture.stated(outcome.before.doctrine)}"
  page.paragraph(
    "The ordeal of day {outcome.day + 1} asks {question}: {finding(outcome)}, "
      + "and {upshot(outcome)}."
  )
}

fn finding(outcome: Outcome) -> Text {
  var felt = List<Region>(), missed = List<Region>()
  for verdict in outcome.verdicts {
    edit side = if verdict.kind is :vindication | :returning { felt } else { missed }
    side.push(verdict.region)
  }

  match (felt.is_empty(), missed.is_empty()) {
    (true, true) => "everyone is away at another ordeal"
    (true, false) => "it doesn't in {regions_listed(missed)}"
    (false, true) => "it does in {regions_listed(felt)}"
    (false, false) => "it does in {regions_listed(felt)} but not in {regions_listed(missed)}"
  }
}

fn upshot(outcome: Outcome) -> Str {
  Outcome { before, after, verdicts, .. } = outcome
  if not after.is_alive() { return "the doctrine is abandoned" }
  if after.schism is none { return "the schism is healed" }
  if after.believers() == before.dissenters() and after.dissenters() == before.believers() {
    return "the two schools change places"
  }

  kinds = verdicts.map(verdict => verdict.kind)
  if kinds.has(:defeat) or kinds.has(:returning) { return "the schism goes on with new sides" }
  if kinds.has(:vindication) and kinds.has(:refutation) { return "both schools go home in triumph" }
  "the schism goes on"
}

fn deed(cheese: Cheese, act: Act) -> Text {
  match act {
    :ignore => "You have other things to do."
    :chill => "You put the cheese in the fridge, next to the mustard."
    :warm => "You leave the cheese out by the stove."
    :turn => "You turn the cheese over, so that the {cheese.underside().title} is on top."
    :wash => "You wipe the cheese with a salty cloth."
    :knock => "You knock on the cheese, as you once saw an expert do."
    :slice(:heart) => "You cut a sliver right down the middle, which is bad manners."
    :slice(part) => "You cut a sliver from the {part.title}."
    :sniff(:heart) => "You sniff, but the Heart lies too deep for any nose."
    :sniff(part) => "You sniff the {part.title}. It is probably still fine."
  }
}
