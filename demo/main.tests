import system { FakeLog, FakeStdout }

// These figures agree with a separate count, made by sampling the sphere and the flight.
test "the demo describes the airports and the flight" {
  var stdout = FakeStdout.new()
  code = with Console = edit stdout, Log = FakeLog.new() { main() }
  expect code == 0
  expect stdout.out.utf8_lossy() == """
    London: 51 million km², next to Svalbard, Anchorage, Santiago, Nairobi
    Tokyo: 66 million km², next to Svalbard, Anchorage, Nairobi, Auckland
    Svalbard: 30 million km², next to London, Tokyo, Anchorage, Nairobi
    Anchorage: 61 million km², next to London, Tokyo, Svalbard, Santiago, Auckland
    Santiago: 106 million km², next to London, Anchorage, Nairobi, Auckland
    Nairobi: 96 million km², next to London, Tokyo, Svalbard, Santiago, Auckland
    Auckland: 100 million km², next to Tokyo, Anchorage, Santiago, Nairobi

    The South Pole is nearest to Auckland.

    From London to Tokyo:
      London from 0 km, at 51.5, -0.5
      Svalbard from 1667 km, at 63.3, 17.0
      Tokyo from 6100 km, at 62.2, 113.2

    """
}
