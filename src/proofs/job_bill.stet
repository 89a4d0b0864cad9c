// Why the jobs' bills add up.
part of job_bill

proof fn sum_by_bill(bills: [JobBill]) {
  claim billed_in(bills.flat_map(one => one.rows)) == bills.sum(one => billed_in(one.rows))
  claim repeated_in(bills.flat_map(one => one.rows)) == bills.sum(one => repeated_in(one.rows))
}
