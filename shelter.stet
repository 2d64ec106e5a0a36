// Judges the rooms of a building. This is all that another project can use, and README.md has an
// example.
pub module

import ./src/airflow
import ./src/building
import ./src/drafts
import ./src/failures
import ./src/flues
import ./src/furnishings
import ./src/grid
import ./src/layout
import ./src/neighbors
import ./src/report
import ./src/room_types
import ./src/shelter as judging
import ./src/site as sites
import ./src/smoke
import ./src/space
import ./src/warmth

// Finds the rooms, and gives each the first of the types whose requirements it meets.
pub fn judge(site: Site, types: [RoomType]) -> Report { judging.judge(site, types) }

// What's judged.
pub type Site = sites.Site
pub type Wind = sites.Wind
pub type Temperatures = warmth.Temperatures
pub type Building = building.Building
pub type Cell = building.Cell
pub type Material = building.Material
pub type MapError = building.MapError
pub type Grid<T> = grid.Grid<T>
pub type Furnishing = furnishings.Furnishing
pub type RoomType = room_types.RoomType

// What's found.
pub type Report = report.Report
pub type Room = report.Room
pub type Verdict = report.Verdict
pub type Comfort = warmth.Comfort
pub type Check = report.Check
pub type Failure = failures.Failure
pub type Reason = failures.Reason
pub type Flue = flues.Flue
pub type Neighbor = neighbors.Neighbor
pub type Draft = drafts.Draft
pub type Smoke = smoke.Smoke
pub type Cause = smoke.Cause
pub type Stray = furnishings.Stray
pub type StrayReason = furnishings.StrayReason

// Places and numbers.
pub type Position = space.Position
pub type Coordinate = space.Coordinate
pub type Bounds = space.Bounds
pub type Direction = space.Direction
pub type Compass = space.Compass
pub type Turns = space.Turns
pub type Percent = building.Percent
pub type Celsius = warmth.Celsius
pub type Speed = airflow.Speed
pub type RoomNumber = layout.RoomNumber
pub type FurnishingNumber = furnishings.FurnishingNumber
