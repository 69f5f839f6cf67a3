// A request may hold 256 MiB, and a survey may have 160,000 sheets. So this runs a smaller survey
// in its share of that, with each thing that a sheet can bring at its largest.
import tasks
import extra/data_table { Query }
import server/backend { fake_user }
import server/private_rows { Private }
import /share/line { Line }
import /share/loads
import /share/repair
import /share/trip { Direction, Figures, Route }
import ./sample_trips { figures }
import ./sheet { Sheet, Version }
import ./sheet_list
import ./state { State }

pub const sheet_count = 2_000

// This is half of the share, so that there's room to spare.
pub const limits = tasks.Limits { memory: (128 << 20) / 160_000 * sheet_count }

fn long(size: Int) -> Text { "🚋".repeat(size) }

// All of the sheets are Ann's, and have been accepted.
pub fn large_survey() -> State {
  var db = State {}
  db.names.insert("ann", long(100))
  db.lines.insert("long", Line {
    name: long(30),
    color: :red,
    capacity: 40,
    stops: List.filled(200, long(60)),
  })

  counted = Figures { ..figures(List.filled(200, (1, 2))), note: long(1_000) }
  for number in 0..sheet_count {
    route = Route { line_id: "long", direction: Direction.all[number % 2] }
    daily = Figures { ..counted, date: counted.date.plus_days(-number) else never }
    var sheet = Sheet {
      route,
      versions: [Version { figures: daily, handed_in_at: Moment.epoch() }],
    }

    sheet.decide(:accepted(repair.propose(loads.alone(counted.counts))), "pat", Moment.epoch())
    db.sheets.insert(number.zero_pad(32), Private("ann", sheet))
  }

  db
}

test "the list fits in a request's memory, however it's searched, sorted and paged" {
  set_time_limit(2m)
  db = large_survey()
  for sort in ["", "line", "-counter", "repair"] {
    for (search, page) in [("", 1), (long(2), sheet_count)] {
      query = Query { search, sort, page }
      found =
        tasks.isolated(limits: limits, () => sheet_list.list(fake_user("ann"), db, none, query))
      expect found.page.total == sheet_count and found.page.rows.size == 25
    }
  }
}
