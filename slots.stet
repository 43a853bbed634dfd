// Shares one high tide's few departures among ore exporters. This is all that a caller can use.
pub module

import ./src/channel
import ./src/entries
import ./src/later_tides
import ./src/plans
import ./src/requests
import ./src/sailings
import ./src/search
import ./src/shares
import ./src/ship
import ./src/tide
import ./src/units
import ./src/windows

// Proposes the departures for one high tide. The default effort is enough to find the best order
// for up to 17 ready ships. With more ships or less effort, `is_best` says whether it was enough.
pub fn plan(request: Request, effort: Effort = default_effort) -> Plan fails Problem | TooMuchOwed {
  // So all that's proved in src/plans.stet holds of this plan.
  claim if succeeds { plans.plan(request, effort) returned result }

  plans.plan(request, effort)
}

pub type Effort = search.Effort
pub const default_effort = search.default_effort

// `DraftTable(conditions).windows(ship, cargo)` tries one ship at a load of your choice.
pub type DraftTable = windows.DraftTable

// What the planner supplies.
pub type Request = requests.Request
pub type Conditions = windows.Conditions
pub type Channel = channel.Channel
pub type Reaches = channel.Reaches
pub type Reach = channel.Reach
pub type Tide = tide.Tide
pub type Reading = tide.Reading
pub type LaterTide = later_tides.LaterTide
pub type Weights = requests.Weights
pub type Exporter = shares.Exporter
pub type Ship = ship.Ship
pub type Loading = ship.Loading

// What comes back.
pub type Plan = plans.Plan
pub type ShipPlan = entries.ShipPlan
pub type Outcome = entries.Outcome
pub type Warning = entries.Warning
pub type Sailing = sailings.Sailing
pub type Window = windows.Window

// Why a request is refused.
pub type Problem = requests.Problem
pub type Fault = later_tides.Fault
pub type TooMuchOwed = shares.TooMuchOwed

// The quantities in their fields.
pub type Time = units.Time
pub type Minute = units.Minute
pub type Minutes = units.Minutes
pub type PositiveMinutes = units.PositiveMinutes
pub type Metres = units.Metres
pub type Level = units.Level
pub type Depth = units.Depth
pub type Tonnes = units.Tonnes
pub type Immersion = ship.Immersion
pub type Step = ship.Step
pub type Share = shares.Share
pub type Owed = shares.Owed
pub type Departures = shares.Departures
