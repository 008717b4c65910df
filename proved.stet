// The package's promises about several calls, and about real queues. Each `pub proof fn` in laws/
// is one, whether or not another proof uses it. The lemmas in src/proofs/ are only steps to them.
// This module is only here for its proofs, and the package's users can't import it.

part laws/curves, laws/copies, laws/real_line, laws/real_network
part src/proofs/chains, src/proofs/same_numbers, src/proofs/real_line, src/proofs/real_network

import ./minplus {
  Curve, Rate, Run, Shares, is_best_lead, ticks_in, work_in, backlog_bound, chain, delay_bound,
  equal_just_when_they_agree, is_cheapest_sharing, is_cheapest_split, is_sharing, leftover,
  no_sharing_is_cheaper, total_cost, Flow, FlowBounds, Network, Stage, Traffic, are_departures,
  departures, is_worst_wait, keeps_up, Bound, is_backlog, is_delay,
}
import ./src/network as networks {
  Order, are_flow_bounds, are_stage_bounds, curves_at, follows_the_rules, is_room_enough,
  is_shared_out, are_source_rates, is_load, StageBounds,
}
import ./src/rate { fewest_ticks }
import ./src/repeating { Tick }
import ./src/routes { Visit, is_in_order, is_visit_to, visits_before, visits_to }
import ./src/sources { source_curve }
import ./src/streams { are_together, carrier_of, streams_among, streams_are_listed, streams_at }
import ./src/sharing { Hop, is_hop, is_left_for, is_sum, lead_for, flow_work, total_work }
