// The other proofs are about calls that return, so a collector that panicked would satisfy them.

part of onepass

// Nothing calls this. It's here since `never panics` can't have a condition, and `compact` itself
// is called without knowing that the arithmetic gave no negative coefficient.
fn compact_valid_area(edit area: [Int], base: Size, edit results: [Ref], plan: Plan) -> Size {
  proved require plan.starts_with(area, base, results) and plan.is_valid()
  claim never panics

  compact(edit area, base, edit results, plan)
}
