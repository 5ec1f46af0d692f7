// Splits a problem into tracks, on each of which both the exact answer and a recipe are lines, and
// asks Go for each track's corners.
import big { Integer }
import ./corners/corners { Corners }
import ./formula { Formula, Share }
import ./ranges { Range }
import ./recipe { Recipe }
import ./scaling { Scaling }
import ./staircase { Line, Staircase }

pub data Problem { scaling: Scaling, range: Range }

// The inputs of one sign, and the share of their answers that's compared.
pub data Track { is_negative: Bool, share: Share }

// Whether these are the magnitudes of the track's inputs, of which there may be none.
pub spec fn Track.has_magnitudes(self, range: Range, magnitudes: Range) -> Bool {
  magnitudes.low.value()
      == (if @is_negative { max(-range.high.value(), 1) } else { max(range.low.value(), 0) })
    and magnitudes.high.value()
      == if @is_negative { -range.low.value() } else { range.high.value() }
}

pub fn Track.magnitudes(self, range: Range) -> Range {
  claim @has_magnitudes(range, result)

  least = Integer.from_int(if @is_negative { 1 } else { 0 })
  side = if @is_negative { Range { low: range.high.neg(), high: range.low.neg() } } else { range }
  if side.low.compare(least) < 0 { Range { low: least, high: side.high } } else { side }
}

pub fn Track.input(self, magnitude: Integer) -> Integer {
  if @is_negative { magnitude.neg() } else { magnitude }
}

pub fn Track.exact_line(self, scaling: Scaling) -> Line {
  Formula.of_scaling(scaling, @is_negative).line_for(@share)
}

pub fn Track.recipe_line(self, recipe: Recipe) -> Line {
  Formula.of_recipe(recipe, @is_negative).line_for(@share)
}

// The tracks that have any inputs.
pub fn tracks(range: Range, has_ties: Bool) -> List<Track> {
  claim every track: Track {
    if not track.magnitudes(range).is_empty() and (track.share != :all_of_it) == has_ties {
      result.has(track)
    }
  }

  var found = List<Track>()
  for is_negative in [false, true] {
    for share in Share.all {
      track = Track { is_negative, share }
      if not track.magnitudes(range).is_empty() and (share != :all_of_it) == has_ties {
        found.push(track)
      }
    }
  }

  found
}

// A track, and the staircase that Go says its exact answers make.
pub data Section { track: Track, staircase: Staircase }

pub spec fn Section.has_corners_in(self, inputs: [Integer]) -> Bool {
  every corner in @staircase.corners() {
    ranges.is_among(formula.signed(@track.is_negative, corner.value()), inputs)
  }
}

fn Section.corner_inputs(self) -> List<Integer> {
  claim @has_corners_in(result)

  @staircase.corners().map(corner => @track.input(corner))
}

pub fn Problem.survey(self, has_ties: Bool) -> List<Section> {
  tracks(@range, has_ties).map(track => {
    Section {
      track,
      staircase: Corners.locate(track.exact_line(@scaling), track.magnitudes(@range)),
    }
  })
}

// The corners, where a recipe's error matters most, and the ends, where its values are largest.
pub fn Problem.decisive_inputs(self, sections: [Section]) -> List<Integer> {
  claim result.has(@range.low) and result.has(@range.high)
  claim every section in sections { section.has_corners_in(result) }

  var inputs: List<Integer> = [@range.low, @range.high]
  for at, section in sections {
    invariant every done in sections[..at] { done.has_corners_in(inputs) }

    inputs += section.corner_inputs()
  }

  ranges.ascending(inputs)
}
