// Settles a robot line's holdback from its acceptance tests. This is all that callers can use.

pub module

import json
import ./src/holdback
import ./src/line
import ./src/measurement
import ./src/mismatch
import ./src/output
import ./src/parsing
import ./src/project
import ./src/settlement
import ./src/statement
import ./src/units

// Reads a project from JSON, whose fields README.md describes.
pub fn parse(source: [u8]) -> Project fails json.Error { parsing.parse(source) }

// Judges each of a project's tests in order, and moves the money.
pub fn settle(project: Project) -> Settlement fails Mismatch | TooLarge {
  settlement.settle(project)
}

// Lists those of a batch's stations that missed their own restated guarantees.
pub fn slow_stations(stations: Stations) -> List<SlowStation> { line.slow_stations(stations) }

// Writes a settlement as plain text, for both parties to read.
pub fn render(settled: Settlement) -> Text { statement.render(settled) }

// What a settlement starts from.
pub type Project = project.Project
pub type Contract = project.Contract
pub type Pricing = output.Pricing
pub type Products = project.Products
pub type Product = project.Product
pub type Guarantees = project.Guarantees
pub type Change = project.Change
pub type Status = project.Status
pub type Test = project.Test
pub type Measurement = measurement.Measurement
pub type Cycle = measurement.Cycle

// What it finds.
pub type Settlement = settlement.Settlement
pub type TestResult = settlement.TestResult
pub type Mix = output.Mix
pub type Batch = output.Batch
pub type Output = output.Output
pub type Stations = line.Stations
pub type Station = line.Station
pub type Timing = measurement.Timing
pub type SlowStation = line.SlowStation
pub type Pace = line.Pace
pub type ListedChange = project.ListedChange
pub type Counted = project.Counted
pub type Verdict = holdback.Verdict
pub type Movement = holdback.Movement
pub type Holdback = holdback.Holdback
pub type Payment = holdback.Payment

// Why a project is refused.
pub type Mismatch = mismatch.Mismatch
pub type Source = mismatch.Source
pub type TooLarge = units.TooLarge

// The numbers in all of those.
pub type Money = units.Money
pub type Amount = units.Amount
pub type Seconds = units.Seconds
pub type CycleTime = units.CycleTime
pub type Delay = units.Delay
pub type Quantity = units.Quantity
pub type MinCycles = units.MinCycles
pub type DropLongest = units.DropLongest
pub type PartsPerHour = units.PartsPerHour
pub type Points = units.Points
pub type Percent = units.Percent
