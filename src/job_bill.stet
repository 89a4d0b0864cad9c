// Divides a road's quantities among its jobs.
import unicode
import ./bill { PaintedLine, Quantity, Tally }
import ./first_paint
import ./log { Name }
import ./placing { Spray }
import ./survey { SurveyedRoad }

pub data JobBill { job: Name, rows: List<Quantity> }

// Returns a bill for each pass. One that wasn't placed has no rows, but still gives its job a place
// in the order. A stretch is billed once even if two jobs painted it, so it goes to the first pass.
pub fn by_pass(road: SurveyedRoad, lines: [PaintedLine]) -> List<JobBill> {
  billed = first_paint.lengths(road.placed_sprays())
  var bills = List<JobBill>(), next = 0
  for pass in road.passes {
    var rows = List<Quantity>()
    if pass.placement is :placed(placed) {
      rows = rows_of(placed, billed[next..next + placed.size], lines)
      next += placed.size
    }

    bills.push(JobBill { job: pass.job, rows })
  }

  bills
}

// `billed` has a length for each spray.
fn rows_of(sprays: [Spray], billed: [Int], lines: [PaintedLine]) -> List<Quantity> {
  var rows = List<Quantity>()
  for at, spray in sprays {
    painted = lines[spray.line]

    // A spray is unbroken, so all of it is in one stretch.
    stretch = painted.stretches.partition_point(found => found.span().end < spray.span.end)
    bill.add_to_row(edit rows, Quantity {
      color: painted.line.color,
      line_type: painted.stretches[stretch].line_type(),
      tally: Tally { billed: billed[at], repeated: spray.span.length() - billed[at] },
    })
  }

  rows
}

// Adds up the bills whose names match. The first of them gives the job its place and its spelling.
pub fn by_job(bills: [JobBill]) -> List<JobBill> {
  bills.group_by(one => unicode.name_key(one.job)).map((_, group) => JobBill {
    job: group[0].job,
    rows: bill.added_up(group.flat_map(one => one.rows)),
  })
}
