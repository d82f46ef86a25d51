import ./annals { Conduct, Day }
import ./routine { Motive }
import ./words { expect_only }

const song_brings_glow = Doctrine { conduct: :sing, sign: :glow }
const song_brings_cold = Doctrine { conduct: :sing, sign: :cold }

// The prayer of a region that's singing today.
fn prayed(days: [(Conduct, Sign)], held: [Doctrine] = [], motive: Motive = :whim) -> Prayer {
  var annals = Annals()
  for (conduct, sign) in days { annals.record(Day { conduct, sign }) }
  compose(annals, held, Plan { conduct: :sing, motive })
}

test "worms who have felt nothing have nobody to pray to" {
  expect prayed([]) == :unbelief
  expect prayed([(:sing, :stillness)]) == :unbelief
}

test "without a doctrine, they answer last night" {
  expect prayed([(:feast, :glow)]) == :thanks(:glow)
  expect prayed([(:feast, :cold)]) == :lament(:cold)
  expect prayed([(:feast, :cold), (:feast, :stillness)]) == :longing
}

test "a sign that comes three nights running is taken for weather" {
  expect prayed([(:feast, :cold), (:tunnel, :cold)]) == :lament(:cold)
  expect prayed([(:feast, :cold), (:tunnel, :cold), (:sing, :cold)]) == :habit(:cold)
}

test "one coincidence is a hunch, unless they couldn't adopt it" {
  days: List<(Conduct, Sign)> = [(:sing, :cold), (:feast, :glow)]
  expect prayed(days) is :hunch(tally) and tally.doctrine == song_brings_cold and tally.hits == 1
  expect prayed(days, [Doctrine { conduct: :tunnel, sign: :cold }]) == :thanks(:glow)
}

test "believers ask for a welcome sign, and ask again when it doesn't come" {
  expect prayed([(:sing, :glow)], [song_brings_glow]) == :petition(song_brings_glow)
  expect prayed([(:sing, :glow), (:sing, :cold)], [song_brings_glow]) == :reminder(song_brings_glow)
}

test "believers ask to be spared a dreaded sign" {
  expect prayed([(:sing, :cold)], [song_brings_cold], :sin) == :confession(song_brings_cold)
  expect prayed([(:sing, :cold)], [song_brings_cold], :ritual(song_brings_cold))
    == :plea(song_brings_cold)
}

test "a petition is granted by its sign, and a plea by any other" {
  felt = each(Sign.all)
  phrasing = each(0..5)
  expect Prayer.petition(song_brings_glow).worded(phrasing).is_granted_by(felt) == (felt == :glow)
  expect Prayer.plea(song_brings_cold).worded(phrasing).is_granted_by(felt) == (felt != :cold)
}

test "at an ordeal keepers pray for the sign, even a dreaded one, and dissenters against it" {
  (doctrine, rival) =
    each((song_brings_cold, song_brings_glow), (song_brings_glow, song_brings_cold))
  keeper = prayed([(:sing, doctrine.sign)], [doctrine], :ordeal(doctrine))
  dissenter = prayed([(:sing, doctrine.sign)], [rival], :ordeal(doctrine))
  expect keeper == :wager(doctrine) and dissenter == :defiance(doctrine)

  felt = each(Sign.all)
  phrasing = each(0..5)
  expect keeper.worded(phrasing).is_granted_by(felt) == (felt == doctrine.sign)
  expect dissenter.worded(phrasing).is_granted_by(felt) == (felt != doctrine.sign)
}

test "where nights are all alike, a change answers just the words that ask for one" {
  felt = each(Sign.all)
  (prayer, usual, request) =
    each((Prayer.habit(:brine), Sign.brine, "leaving off"), (:unbelief, :stillness, "speak up"))
  said = prayer.worded(each(0..7))
  expect said.is_granted_by(felt) == (felt != usual and said.spoken().contains(request))
}

// The proofs are about a prayer's sign and its tally, so the words mustn't add to either.
test "no wording of a prayer has a number, or speaks of any sign but its own" {
  sign = each(Sign.all)
  doctrine = Doctrine { conduct: each(Conduct.all), sign }
  tally = Tally { doctrine, from: 0, to: 2, trials: 1, hits: 1, other_hits: 0 }
  prayers: List<Prayer> = [
    :petition(doctrine),
    :reminder(doctrine),
    :plea(doctrine),
    :confession(doctrine),
    :wager(doctrine),
    :defiance(doctrine),
    :hunch(tally),
    :protest(doctrine),
    :thanks(sign),
    :lament(sign),
    :habit(sign),
  ]

  for words in prayers.flat_map(wordings) { expect_only(sign, words) }
  for words in wordings(:longing) + wordings(:unbelief) { expect_only(none, words) }
}
