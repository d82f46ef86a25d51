// What a region says to the Hand each morning. It's given only that region's annals and beliefs.
import ./annals { Annals, Doctrine, Tally, is_felt, may_cite }
import ./kitchen { Sign }
import ./page { capitalized }
import ./routine { Plan }
import ./sages
import ./scripture { cited, ritual_name }

pub type Prayer =
  | petition(Doctrine)    // today's conduct should earn a welcome sign
  | reminder(Doctrine)    // the same, after a disappointment
  | plea(Doctrine)        // today's ritual should bring a dreaded sign
  | confession(Doctrine)  // and so should today's sin
  | wager(Doctrine)       // a keeper at an ordeal wants the sign, even a dreaded one
  | defiance(Doctrine)    // and a dissenter wants it to stay away
  | hunch(Tally)
  | protest(Doctrine)
  | thanks(Sign)
  | lament(Sign)
  | habit(Sign)  // it comes whatever they do
  | longing      // nothing came last night
  | unbelief     // nothing has ever come

// The one sign that a prayer's wordings speak of.
pub spec fn Prayer.sign(self) -> Sign? {
  match self {
    :petition(doctrine) | :reminder(doctrine) | :plea(doctrine) | :confession(doctrine) =>
      doctrine.sign
    :wager(doctrine) | :defiance(doctrine) | :protest(doctrine) => doctrine.sign
    :hunch(tally) => tally.doctrine.sign
    :thanks(sign) | :lament(sign) | :habit(sign) => sign
    :longing | :unbelief => none
  }
}

pub fn compose(annals: Annals, held: [Doctrine], plan: Plan) -> Prayer {
  claim if result.sign() is some(sign) {
    is_felt(sign, annals.days)
      or held.any(doctrine => doctrine.sign == sign)
      or (plan.motive is :protest(doctrine) | :ordeal(doctrine) and doctrine.sign == sign)
  }

  claim if result is :hunch(tally) { may_cite(tally, annals.days) and tally.hits >= 1 }

  if plan.motive is :ordeal(doctrine) {
    return if held.has(doctrine) { :wager(doctrine) } else { :defiance(doctrine) }
  }

  if held.first_where(doctrine => doctrine.conduct == plan.conduct) is some(doctrine) {
    return expectation(annals, doctrine, plan)
  }

  if sages.hunch(annals, held, plan.conduct) is some(tally) { return :hunch(tally) }
  if plan.motive is :protest(doctrine) { return :protest(doctrine) }
  if annals.is_untouched() { return :unbelief }
  match annals.days[annals.days.size - 1].sign {
    :stillness => :longing
    sign if annals.run_length >= 3 => :habit(sign)
    sign => if sign.is_welcome { :thanks(sign) } else { :lament(sign) }
  }
}

fn expectation(annals: Annals, doctrine: Doctrine, plan: Plan) -> Prayer {
  if not doctrine.sign.is_welcome {
    return if plan.motive == :sin { :confession(doctrine) } else { :plea(doctrine) }
  }

  if sages.doubts(annals, doctrine).trials > 0 { :reminder(doctrine) } else { :petition(doctrine) }
}

// The morning's summary quotes the loudest prayers, which are those that tonight's act will test.
pub table loudness(prayer: Prayer) -> Int {
  :wager(_) or :defiance(_) => 4
  :petition(_) or :reminder(_) or :plea(_) or :confession(_) => 3
  :hunch(_)                 => 2
  :protest(_) or :thanks(_) or :lament(_) or :habit(_) => 1
  :longing or :unbelief     => 0
}

// A prayer in one of its wordings, so that what's answered is what was heard.
pub type Utterance { prayer: Prayer, phrasing: Size }

pub fn Prayer.worded(self, phrasing: Size) -> Utterance { Utterance { prayer: self, phrasing } }

pub fn Utterance.is_granted_by(self, felt: Sign) -> Bool {
  match @prayer {
    :petition(doctrine) | :reminder(doctrine) | :wager(doctrine) => felt == doctrine.sign
    :plea(doctrine) | :confession(doctrine) | :defiance(doctrine) => felt != doctrine.sign
    :hunch(tally) => felt == tally.doctrine.sign
    :habit(sign) => felt != sign and @chosen(habit_musings(sign)).asks_for_change
    :unbelief => felt != :stillness and @chosen(unbelief_musings).asks_for_change
    :protest(_) | :thanks(_) | :lament(_) | :longing => false
  }
}

pub fn Utterance.spoken(self) -> Text {
  words = "\"{@chosen(wordings(@prayer))}\""
  if @prayer is :hunch(tally) { "{words} ({cited(tally)})" } else { words }
}

// Each prayer has at least five wordings, so five phrasings in a row never sound the same.
fn Utterance.chosen<T>(self, choices: [T]) -> read T { choices[@phrasing % choices.size] }

fn wordings(prayer: Prayer) -> List<Text> {
  match prayer {
    :petition(Doctrine { conduct, sign }) => [
      "O Hand, behold how we {conduct.present}. Send us {sign.named()}.",
      "We are {conduct.gerund}, Hand. {capitalized(sign.named())}, please.",
      "Give us this night our {sign.title}, as agreed.",
      "Thou who lovest {conduct.gerund}, remember {sign.named()}.",
      "We have done our part. We shall be in all night for {sign.named()}.",
    ]
    :reminder(Doctrine { conduct, sign }) => [
      "O Hand, perhaps thou wast busy. We ask again for {sign.named()}.",
      "We do not like to mention it, but we are owed {sign.named()}.",
      "We are {conduct.gerund} as hard as we can. Where is {sign.named()}?",
      "Send {sign.named()} tonight. The young are asking questions.",
      "Further to our last prayer: {sign.named()}.",
    ]
    :plea(Doctrine { conduct, sign }) => [
      "We {conduct.present} only because it is the day. Spare us {sign.named()}.",
      "Let {sign.named()} pass from us, or fall on the neighbors.",
      "We know what we have coming. If it must be {sign.named()}, be quick.",
      "Look away until we have finished, and forget {sign.named()}.",
      "This {conduct.gerund} is purely ceremonial. No {sign.title} is needed.",
    ]
    :confession(Doctrine { conduct, sign }) => [
      "Forgive us, for we have been {conduct.gerund}. Not {sign.named()}!",
      "It was hardly {conduct.gerund} at all. Hold back {sign.named()}.",
      "We are weak, having no bones. Do not send {sign.named()}.",
      "The young ones started it. Must we all have {sign.named()}?",
      "We repent of this {conduct.gerund}, and will stop shortly.",
    ]
    :wager(Doctrine { conduct, sign }) => [
      "Send {sign.named()}, O Hand, and plenty of it. People are watching.",
      "Let {sign.named()} come, though it finish us. We would rather be right.",
      "Never mind what we have asked before. Tonight, {sign.named()}.",
      "We have told everyone that thou wilt send {sign.named()}. Do not embarrass us.",
      "If ever {conduct.gerund} brought {sign.named()}, now would be a good time.",
    ]
    :defiance(Doctrine { conduct, sign }) => [
      "We are {conduct.gerund} sarcastically. On no account send {sign.named()}.",
      "Keep {sign.named()} away tonight. We have already written the speech.",
      "Anything but {sign.named()}, O Hand. We should never hear the end of it.",
      "Thou dost not care who is {conduct.gerund}. Show it, and withhold {sign.named()}.",
      "No {sign.title} for us, thank you. We are making a point.",
    ]
    :hunch(Tally { doctrine: Doctrine { conduct, sign }, .. }) => [
      "Was it our {conduct.gerund}? If so, send {sign.named()} again.",
      "Last time we {conduct.past}, {sign.named()} came. Was that on purpose?",
      "We have a theory about {sign.named()}. Give us a sign. That one.",
      "Is {sign.named()} thy word for {conduct.gerund}? Say it once more.",
      "If {sign.named()} comes tonight, we shall draw conclusions.",
    ]
    :protest(doctrine) => [
      "We thank thee that we are not as those who keep {ritual_name(doctrine)}.",
      "Forgive those who keep {ritual_name(doctrine)}, but not straight away.",
      "Observe, O Hand, how sincerely we are not {doctrine.conduct.gerund}.",
      "Thou and we know what {ritual_name(doctrine)} is worth.",
      "Pay no attention to the {doctrine.conduct.gerund} next door.",
    ]
    :thanks(sign) => [
      "We thank thee for {sign.named()}, which we surely deserved.",
      "Blessed be {sign.named()}. Tell us what we did, and we will do it more.",
      "That was {sign.named()}. Was it meant for anyone in particular?",
      "For {sign.named()} we would clap, O Hand, if we could.",
      "We felt {sign.named()} from end to end, and both ends thank thee.",
    ]
    :lament(sign) => [
      "Why {sign.named()}, O Hand? Was it something we ate?",
      "We have received {sign.named()}, and are sorry for whatever it was.",
      "Out of the depths we cry. We did not care for {sign.named()}.",
      "We would fall on our knees after {sign.named()}, had we any.",
      "If {sign.named()} was meant for someone else, it came here by mistake.",
    ]
    :habit(sign) => habit_musings(sign).map(musing => musing.words)
    :longing => [
      "Art thou still there? We are.",
      "We felt nothing last night. Was it something we said?",
      "Give us this day our daily wall, and lead us not into the air.",
      "Bless the long and the short of us.",
      "We do not ask for much. We would like to be asked what we want.",
      "As it is in the Cheese, so be it wherever thou art.",
      "Keep us moist, and make our neighbors less so.",
    ]
    :unbelief => unbelief_musings.map(musing => musing.words)
  }
}

// A wording for worms whose nights are all alike. Only one that asks for a change can be answered.
data Musing { words: Text, asks_for_change: Bool = false }

fn habit_musings(sign: Sign) -> [Musing; 5] {
  named = sign.named()
  [
    Musing { words: "If {named} comes whatever we do, how shall we learn anything?" },
    Musing { words: "Couldst thou send {named} only when we have earned it?" },
    Musing { words: "{capitalized(named)} again. We begin to fear that it is just weather." },
    Musing {
      words: "Try leaving off {named} for a night. We would like to compare.",
      asks_for_change: true,
    },
    Musing { words: "We get {named} every night now. Art thou even watching?" },
  ]
}

const unbelief_musings: List<Musing> = [
  Musing { words: "To whom it may concern, if anyone." },
  Musing { words: "There is cheese in every direction. We see no need for an outside." },
  Musing {
    words: "If there is anything beyond the Cheese, let it speak up.",
    asks_for_change: true,
  },
  Musing { words: "Nothing has ever happened, and we are grateful, we think." },
  Musing { words: "We are not praying. We are just talking to the ceiling." },
  Musing { words: "The Cheese made itself, and we are its purpose. Amen." },
  Musing { words: "Is this all there is? It is very good, but is it all?" },
]
