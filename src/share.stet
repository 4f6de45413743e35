// Divides the order store's turns between the live lane and catch-up work.
must only panic explicitly

// Neither side can be shut out.
pub type SharePercent = Int where 1 <= it <= 99

pub type Side = live | catch_up

pub fn Side.other(self) -> Side {
  if self is :live { :catch_up } else { :live }
}

// A turn is contested if both sides have work waiting. Only those turns are counted, so a side
// can't save up turns while it's idle and then shut the other out.
pub type Share {
  pub readonly percent: SharePercent,
  pub readonly credit: Int = 0,  // What catch-up work is owed, in hundredths of a turn.
  pub readonly contested_turns: Size = 0,
  pub readonly catch_up_turns: Size = 0,  // How many of the contested turns it got.
}
  claim 0 <= @credit < 100
  claim @catch_up_turns * 100 + @credit == @contested_turns * @percent

pub fn Share.new(percent: SharePercent) -> Share {
  claim result.percent == percent and result.contested_turns == 0

  Share { percent }
}

pub spec fn Share.percent_for(self, side: Side) -> Int {
  if side is :catch_up { @percent } else { 100 - @percent }
}

// How near the side is to its next turn, from 0 to 99. It gains its percentage in each contested
// turn, and pays 100 for one that it gets.
pub spec fn Share.credit_for(self, side: Side) -> Int {
  if side is :catch_up { @credit } else { 99 - @credit }
}

// Returns the side that gets the next turn, or none if neither has work waiting.
pub fn Share.pick(edit self, live_waits: Bool, catch_up_waits: Bool) -> Side? {
  // No turn is wasted, or given to a side with nothing to do.
  claim (result is none) == not (live_waits or catch_up_waits)
  claim if result is some(:live) { live_waits }
  claim if result is some(:catch_up) { catch_up_waits }

  claim @percent == old @percent
  claim @contested_turns == old @contested_turns + if live_waits and catch_up_waits { 1 } else { 0 }
  claim @catch_up_turns
    == old @catch_up_turns + if live_waits and result is some(:catch_up) { 1 } else { 0 }

  if not catch_up_waits {
    return if live_waits { :live } else { none }
  }

  if not live_waits { return :catch_up }

  @contested_turns += 1
  @credit += @percent
  if @credit < 100 { return :live }
  @credit -= 100
  @catch_up_turns += 1
  :catch_up
}

// Over any stretch of a run, each side is less than one turn short of its part of the contested
// turns. So a good hour doesn't excuse a bad one.
pub proof fn neither_side_starves(earlier: Share, later: Share) {
  require earlier.percent == later.percent

  claim (later.catch_up_turns - earlier.catch_up_turns + 1) * 100
    > (later.contested_turns - earlier.contested_turns) * later.percent
  claim (later.catch_up_turns - earlier.catch_up_turns - 1) * 100
    < (later.contested_turns - earlier.contested_turns) * later.percent
}
