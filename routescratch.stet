// Finds the nearest available ambulances on a large road map.

pub module

import ./roads

pub type Junction = roads.Junction
pub type Road = roads.Road
pub type RoadMap = roads.RoadMap
pub type MapError = roads.MapError
