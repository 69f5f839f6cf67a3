// Where a sheet stands, and what people can do about it.
import ./repair { Repair }

pub type Status = waiting | returned | accepted | withdrawn

pub type Action = correct | withdraw | accept | send_back

// Every change to a sheet saves all of its versions again, and its screen is sent them all. With no
// limit, one counter could fill the disk.
pub const max_versions = 100

pub type Reason = Text
  where not it.is_blank() and it.char_count() <= 1_000,
    "Tell the counter what to look at, in up to 1,000 characters."

// An accepted sheet keeps its repair, which adds nobody if the counts were already possible. A
// part's counter mustn't see their trip's, so a part only has the id of its crew's acceptance. It's
// reopened, and waits again, when another part of its accepted trip is returned.
pub type Verdict =
  | accepted(Repair)
  | returned(Reason)
  | withdrawn
  | accepted_in_crew(Text)
  | reopened

// A sheet as someone saw it when they decided. A version only goes up, and only comes back to a
// status by being reopened, so a sheet that has changed can't look the same again.
pub data Standing { id: Text, version: Int, status: Status, reopenings: Int = 0 }
