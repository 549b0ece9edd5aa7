import system { FakeLog, FakeStdout }

// These figures agree with a separate count, made by sampling the sphere and the flight.
// Those for the reach agree with the owner's cases and with trigonometry.
test "the demo describes the airports and the flight" {
  var stdout = FakeStdout.new()
  code = with Console = edit stdout, Log = FakeLog.new() { main() }
  expect code == 0
  expect stdout.out.utf8_lossy() == """
    London: 51 million km², next to Svalbard, Anchorage, Santiago, Nairobi
    Tokyo: 66 million km², next to Svalbard, Anchorage, Nairobi, Auckland
    Svalbard: 30 million km², next to London, Tokyo, Anchorage, Nairobi
    Anchorage: 61 million km², next to London, Tokyo, Svalbard, Santiago, Auckland
    Santiago: 106 million km², next to London, Anchorage, Nairobi, Auckland
    Nairobi: 96 million km², next to London, Tokyo, Svalbard, Santiago, Auckland
    Auckland: 100 million km², next to Tokyo, Anchorage, Santiago, Nairobi

    The South Pole is nearest to Auckland.

    From London to Tokyo:
      London from 0 km, at 51.5, -0.5
      Svalbard from 1667 km, at 63.3, 17.0
      Tokyo from 6100 km, at 62.2, 113.2

    With a reach of 2000 km:
      London: 12 million km², 2618 km next to Svalbard, 9521 km of rim
      Tokyo: 12 million km², 12361 km of rim
      Svalbard: 12 million km², 2618 km next to London, 9521 km of rim
      Anchorage: 12 million km², 12361 km of rim
      Santiago: 12 million km², 12361 km of rim
      Nairobi: 12 million km², 12361 km of rim
      Auckland: 12 million km², 12361 km of rim
      Uncovered: 425 million km²

    Paris is served by London.
    The South Pole is served by nobody.

    On the same flight:
      within reach of London up to 1667 km
      within reach of Svalbard up to 4401 km
      out of reach of Svalbard up to 6100 km
      out of reach of Tokyo up to 7591 km
      within reach of Tokyo up to 9591 km

    To cover everything takes a reach of 7532 km.
    The worst-served place is at -68.8, 45.6.

    """
}
