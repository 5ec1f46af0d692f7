// Asks Go for the inputs at which a line's error matters most. corners.go answers the port.
import big { Integer }
import ../ranges { Range }
import ../staircase { Line, Staircase }

pub port Corners {
  // Proposes the staircase that a line makes over a range that isn't empty. Nothing is proved about
  // the Go code, so the caller has to check it.
  locate(line: Line, range: Range) readonly -> Staircase

  // Proposes the first input at which two lines give different answers, on the way up or down from
  // `start` to `stop`. It may be either of those.
  first_difference(a: Line, b: Line, start: Integer, stop: Integer) readonly -> Integer?
}
