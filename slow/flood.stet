// Takes over a minute, so the gate leaves it out. Run it in an empty folder, with the built
// server's path in PROGRAM and a free port in PORT.
import /test/flood

fn main() { flood.withstand(:visitors, 60s, bytes_a_second: 100_000) }
