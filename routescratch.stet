// Finds the nearest available ambulances on a large road map.

pub module

import ./fleet
import ./roads

pub type Junction = roads.Junction
pub type Road = roads.Road
pub type RoadMap = roads.RoadMap
pub type MapError = roads.MapError

pub type Equipment = fleet.Equipment
pub type Vehicle = fleet.Vehicle
pub type Fleet = fleet.Fleet
pub type FleetError = fleet.FleetError
