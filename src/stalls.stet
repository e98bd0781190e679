// The clients that aren't taking in what's being written to them. They're noted here and not in the
// store, since one may catch up while the disk is failing and the store takes no change.

// The stalled sessions' numbers, each with how many notices it had been sent in full.
pub type Stalls = Frozen<Map<Int, Int>>

pub shared port Stalled = StallList { begin, end, all }
default Stalled = StallList {}

type StallList { stalls: Stalls = Frozen.of(Map()) }

// A session is stalled for as long as its connection holds one of these.
pub unique type Stall { number: Int } cleanup Stalled.end(number)

fn StallList.begin(edit self, number: Int, sent: Int) -> Stall {
  @stalls.edit_value(stalls => { stalls[number] = sent })
  Stall { number }
}

fn StallList.end(edit self, number: Int) {
  _ = @stalls.edit_value(stalls => stalls.swap_remove(number))
}

fn StallList.all(self) -> Stalls { @stalls }
