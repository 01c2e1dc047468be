// The real server, with catalogs of some 20 editions. A scene spends most of its time on saving a
// full catalog and reading it back, which matters to a test of thousands of scenes.
import ./hunts
import ./main as server

// Only a function of this name gets new rate limits each time that a scene starts it.
pub fn main() { server.serve(hunts.Setup { scale: 1 }) }
