// The one thing that a resident should do next.
import ./plan { Plan }
import ./route { Leg }
import ./visit { Visit }
import ./yard { Layout }

pub type Step =
  | report_place
  | answer
  | take_apart
  | confirm_laps
  | drive
  | drop
  | finish
  | pay
  | done

// The drive to her next stop, or to the exit if there's none.
pub fn next_leg(planned: Plan) -> Leg { planned.route.stops.first() else planned.route.way_out }

pub fn choose(visit: Visit, planned: Plan, layout: Layout, owed_cents: Int) -> Step {
  spec laps_ahead = planned.route.all_lanes().count(lane => layout.goes_back(lane))

  // She isn't sent on at all while the rest of her route has a lap that she hasn't confirmed.
  claim if result is :drive and laps_ahead > 0 { visit.lap + laps_ahead <= visit.confirmed_laps }

  // The same from her side: if the lanes ahead take her back round, she knows of a further lap.
  claim if result is :drive and next_leg(planned).lanes.any(lane => layout.goes_back(lane)) {
    visit.lap < visit.confirmed_laps
  }

  // She's only asked to confirm a lap that's really ahead, and only once.
  claim if result is :confirm_laps {
    laps_ahead > 0 and visit.lap + laps_ahead > visit.confirmed_laps
  }

  // She isn't told to drop, or that she's done, while she has yet to drive there.
  claim if result is :drop {
    planned.route.stops.first() is some(stop) and stop.lanes.is_empty()
  }

  claim if result is :finish {
    planned.route.stops.is_empty() and planned.route.way_out.lanes.is_empty()
  }

  // She's only done once she has paid, and owing makes no difference until she has left.
  claim (result is :done) == (visit.stage is :left and owed_cents <= 0)
  claim (result is :pay) == (visit.stage is :left and owed_cents > 0)
  claim (result is :report_place) == (visit.position(layout) is none)

  // She's only told to drop a piece once it has really come apart as the plan supposes.
  claim if result is :drop {
    every each in planned.items { each.separations.is_empty() }
  }

  if visit.stage is :left {
    return if owed_cents > 0 { :pay } else { :done }
  }

  if visit.position(layout) is none { return :report_place }
  if planned.items.any(each => not each.questions.is_empty()) { return :answer }
  if planned.items.any(each => not each.separations.is_empty()) { return :take_apart }
  if planned.laps(visit, layout) > max(visit.lap, visit.confirmed_laps) { return :confirm_laps }
  if not next_leg(planned).lanes.is_empty() { return :drive }
  if planned.route.stops.is_empty() { :finish } else { :drop }
}
