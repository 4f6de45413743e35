test "a share of 25% is every fourth contested turn" {
  var share = Share.new(25)
  for turn in 1..=12 {
    expect share.pick(true, true) == if turn % 4 == 0 { Side.catch_up } else { Side.live }
  }
}

test "a side that waits alone gets every turn, and the other saves none up" {
  var share = Share.new(50)
  expect share.pick(false, false) is none
  for _ in 0..100 { expect share.pick(true, false) == :live }
  for _ in 0..100 { expect share.pick(false, true) == :catch_up }

  expect share.pick(true, true) == :live
  expect share.pick(true, true) == :catch_up
}

test "100 contested turns give catch-up work its percentage" (percent: SharePercent, skipped: u8) {
  var share = Share.new(percent), catch_up_turns = 0
  for _ in 0..skipped { _ = share.pick(true, true) }
  for _ in 0..100 {
    if share.pick(true, true) == :catch_up { catch_up_turns += 1 }
  }

  expect catch_up_turns == percent
}
