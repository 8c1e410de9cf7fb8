// Lets the tests of a route have a real one.
pub fn route_of(warp: Warp, way: Way) -> Route { warp.route(way) }
