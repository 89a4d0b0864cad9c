// Divides a road's quantities among its jobs.
part proofs/job_bill

import unicode
import ./bill { Quantity, Tally }
import ./first_paint
import ./log { Name }
import ./placing { Spray }
import ./road_paint { PaintedLine }
import ./survey { SurveyedPass, SurveyedRoad }

pub data JobBill { job: Name, rows: List<Quantity> }

fn JobBill.key(self) -> Text { unicode.name_key(@job) }

spec fn billed_in(rows: [Quantity]) -> Int { rows.sum(row => row.tally.billed) }
spec fn repeated_in(rows: [Quantity]) -> Int { rows.sum(row => row.tally.repeated) }

// The length that `passes` laid on bare road, if the road's passes begin with them.
spec fn first_painted_by(road: SurveyedRoad, passes: [SurveyedPass]) -> Int {
  first_paint.total(survey.placed_by(road.passes), survey.placed_by(passes).size)
}

spec fn JobBill.is_for_pass(self, road: SurveyedRoad, at: Int) -> Bool {
  0 <= at < road.passes.size
    and @job == road.passes[at].job
    and billed_in(@rows)
      == first_painted_by(road, road.passes[..at + 1]) - first_painted_by(road, road.passes[..at])
    and billed_in(@rows) + repeated_in(@rows)
      == survey.placed_by([road.passes[at]]).sum(spray => spray.span.length())
}

// Returns a bill for each pass. One that wasn't placed has no rows, but still gives its job a place
// in the order. A stretch is billed once even if two jobs painted it, so it goes to the first pass.
pub fn by_pass(road: SurveyedRoad, lines: [PaintedLine]) -> List<JobBill> {
  proved require every at, painted in lines {
    painted.is_painted_once_by(road_paint.spans_on(survey.placed_by(road.passes), at))
  }

  // A pass is billed for what it was the first to paint, and the rest of its spray is repeated.
  claim result.size == road.passes.size
  claim every at, one in result { one.is_for_pass(road, at) }

  // However the jobs overlap, together they're billed just what the road is.
  claim result.sum(one => billed_in(one.rows)) == billed_in(bill.quantities(lines))

  billed = first_paint.lengths(road.placed_sprays())
  var bills = List<JobBill>(), next = 0
  for at, pass in road.passes {
    invariant bills.size == at and next == survey.placed_by(road.passes[..at]).size
    invariant bills.sum(one => billed_in(one.rows)) == first_painted_by(road, road.passes[..at])
    invariant every spray in survey.placed_by(road.passes[..at]) { spray.line < lines.size }

    var rows = List<Quantity>()
    if pass.placement is :placed(placed) {
      rows = rows_of(placed, billed[next..next + placed.size], lines)
      proof first_paint.sum_of_lengths(
        survey.placed_by(road.passes),
        billed,
        next,
        next + placed.size,
      )
      next += placed.size
    }

    bills.push(JobBill { job: pass.job, rows })
  }

  proof first_paint.is_as_long_as_the_marks(survey.placed_by(road.passes), lines)
  bills
}

fn rows_of(sprays: [Spray], billed: [Int], lines: [PaintedLine]) -> List<Quantity> {
  proved require billed.size == sprays.size
  claim every spray in sprays { spray.line < lines.size }
  claim billed_in(result) == billed.sum()
  claim billed_in(result) + repeated_in(result) == sprays.sum(spray => spray.span.length())

  var rows = List<Quantity>()
  for at, spray in sprays {
    painted = lines[spray.line]

    // A spray is unbroken, so all of it is in one stretch.
    stretch = painted.stretches.partition_point(found => found.span().end < spray.span.end)
    bill.add_to_row(edit rows, Quantity {
      color: painted.line.color,
      line_type: painted.stretches[stretch].line_type(),
      tally: Tally { billed: billed[at], repeated: spray.span.length() - billed[at] },
    })
  }

  rows
}

// Adds up the bills whose names match. The first of them gives the job its place and its spelling.
pub fn by_job(bills: [JobBill]) -> List<JobBill> {
  // Each job has one bill, with all the lengths of its own passes, and of no others.
  claim every one in bills {
    any total in result { total.key() == one.key() }
  }

  claim every i in 0..result.size, j in 0..i { result[i].key() != result[j].key() }
  claim every total in result {
    total.is_sum_of(bills.filter(one => one.key() == total.key()))
  }

  claim result.sum(total => billed_in(total.rows)) == bills.sum(one => billed_in(one.rows))

  groups = bills.group_by(one => one.key())
  proof sum_by_groups(bills, one => one.key(), groups, one => billed_in(one.rows))
  groups.map((_, group) => total_of(group))
}

spec fn JobBill.is_sum_of(self, bills: [JobBill]) -> Bool {
  billed_in(@rows) == bills.sum(one => billed_in(one.rows))
    and repeated_in(@rows) == bills.sum(one => repeated_in(one.rows))
}

fn total_of(bills: [JobBill]) -> JobBill {
  claim result.job == bills[0].job and result.is_sum_of(bills)

  proof sum_by_bill(bills)
  JobBill { job: bills[0].job, rows: bill.added_up(bills.flat_map(one => one.rows)) }
}
