part of sharing

spec fn is_sum_of_two(sum: Curve?, a: Curve?, b: Curve?) -> Bool {
  (sum is none) == (a is none or b is none)
    and (sum is none
      or every t: Tick { flow_work(sum, t.n) == flow_work(a, t.n) + flow_work(b, t.n) })
}

proof fn one_more_flow(more: Curve?, sum: Curve?, flows: [Curve?], at: Int) {
  require 0 <= at < flows.size, is_sum(sum, flows[..at]), is_sum_of_two(more, sum, flows[at])
  claim is_sum(more, flows[..at + 1])
}

proof fn work_splits(flows: [Curve?], at: Int, t: Int) {
  require 0 <= at < flows.size
  claim total_work(flows, t)
    == total_work(flows[..at], t)
      + flow_work(flows[at], t)
      + total_work(flows.reversed()[..flows.size - 1 - at], t)

  prove flows.reversed()[..flows.size - 1 - at] == flows[at + 1..].reversed()
}

proof fn others_add_up(others: Curve?, before: Curve?, after: Curve?, flows: [Curve?], at: Int) {
  require 0 <= at < flows.size, is_sum_of_two(others, before, after)
  require is_sum(before, flows[..at]), is_sum(after, flows.reversed()[..flows.size - 1 - at])
  claim (others is none) == any other in 0..flows.size { other != at and flows[other] is none }
  claim every t: Tick {
    others is none or flow_work(others, t.n) == total_work(flows, t.n) - flow_work(flows[at], t.n)
  } by {
    work_splits(flows, at, t.n)
  }
}
