import ./builders { described, log_of, rock, sample, stretch }

fn hole() -> CoreLog {
  log_of([rock(0, 10, "sand"), rock(10, 20, "shale"), rock(30, 40, "sand"), sample(5, 15, "S1")])
}

const ann = Card { name: "ann", pid: 1, held: stretch(10, 25) }
const bob = Card { name: "bob", pid: 2, held: stretch(25, 50) }

test "the chart has the rock, the gaps, the samples and the claims" {
  expect draw(hole(), [ann, bob], 0, none, 10) == """
    depth  core        rock       sample  claim
     0.00  |........|  sand
     5.00  |........|             # S1
    10.00  |--------|  shale      #       # ann 10.00-25.00
    15.00  |--------|                     #
    20.00              << GAP >>          #
    25.00                                 # bob 25.00-50.00
    30.00  |........|  sand               #
           |........|                     #
    40.00              << GAP >>          #
                                          #
    50.00
    20.00 m of 0.00-50.00 isn't logged

    """
}

test "a window names what began above it" {
  expect draw(hole(), [ann], 12, 14, 2) == """
    depth  core        rock   sample  claim
    12.00  |........|  shale  # S1    # ann 10.00-25.00
           |........|         #       #
    14.00
    0.00 m of 12.00-14.00 isn't logged

    """
}

test "a gap of a centimeter shows in a hole of any depth" {
  log = log_of([rock(0, 500, "sand"), rock(500.01, depths.deepest, "sand")])
  chart = draw(log, [], 0, none, each(1, 65535))
  expect chart.count("<< GAP >>") == 1 and chart.contains("\n0.01 m of ")
}

test "an empty chart says so" {
  expect draw(CoreLog.new(), [], 0, none, 10) == "nothing is logged or claimed below 0.00\n"
  expect draw(hole(), [], 40, none, 10) == "nothing is logged or claimed below 40.00\n"
}

test "a chart by a field is the chart of a log with its values for rocks" {
  red: List<(Field, fields.Value)> = [("colour", "red")]
  tagged = described(sample(5, 15, "S1"), red)
  log = log_of(
    [
      described(rock(0, 10, "sand"), red),
      described(rock(10, 20, "shale"), red),
      rock(30, 40, "sand"),
      tagged,
    ],
    ["colour"],
  )
  as_rocks =
    log_of([rock(0, 10, "red"), rock(10, 20, "red"), rock(30, 40, "(none)"), sample(5, 15, "S1")])
  expect draw(log, [ann], 0, none, 10, "colour")
    == draw(as_rocks, [ann], 0, none, 10).replace("rock  ", "colour")
  expect draw(log, [ann], 0, none, 10) == draw(hole(), [ann], 0, none, 10)
}
