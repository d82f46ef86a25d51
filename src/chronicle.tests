import ./kitchen { Sign }

fn reveal_twice_felt(edit chronicle: Chronicle, region: Region, sign: Sign) -> Text {
  for _ in 0..2 { chronicle.record([Day { conduct: :sing, sign }; 5]) }
  evidence = chronicle.annals_of(region).tally(Doctrine { conduct: :sing, sign }, 0)
  "{chronicle.write(Draft { kind: :revelation, region, evidence }, "Ulm", 0).citation}"
}

test "each doctrine has a chapter, whose verses are numbered in order" {
  var chronicle = Chronicle()
  expect reveal_twice_felt(edit chronicle, :crown, :cold) == "1:1"
  expect reveal_twice_felt(edit chronicle, :rind, :glow) == "2:1"
  expect reveal_twice_felt(edit chronicle, :foot, :cold) == "1:2"
}
