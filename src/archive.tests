import ./kitchen { Sign }

fn reveal_twice_felt(edit archive: Archive, region: Region, sign: Sign) -> Text {
  for _ in 0..2 { archive.record([Day { conduct: :sing, sign }; 5]) }
  evidence = archive.annals_of(region).tally(Doctrine { conduct: :sing, sign }, 0)
  "{archive.write(Draft { kind: :revelation, region, evidence }, "Ulm", 0).citation}"
}

test "each doctrine has a chapter, whose verses are numbered in order" {
  var archive = Archive()
  expect reveal_twice_felt(edit archive, :crown, :cold) == "1:1"
  expect reveal_twice_felt(edit archive, :rind, :glow) == "2:1"
  expect reveal_twice_felt(edit archive, :foot, :cold) == "1:2"
}
