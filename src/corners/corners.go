// The Go side of corners.stet. Its types and a main function are generated.
package main

import (
	"math/big"
	"slices"

	. "nodiv/src/arith"
)

// Locate takes about as many steps as Euclid's algorithm does on the line's slope, however many
// inputs there are.
//
// The staircase's slope is that of the longest edge of the convex hull of its points. That edge
// joins two corners of one kind, so it spans a whole period, and edges of other slopes don't.
func Locate(line Line, inputs Range) Staircase {
	above := upperHull(outline(line, inputs))
	below := upperHull(outline(mirrored(line), inputs))

	edge := longestEdge(above)
	if other := longestEdge(below); other.x.Cmp(edge.x) > 0 {
		edge = vector{other.x, Neg(other.y)}
	}

	common := new(big.Int).GCD(nil, nil, edge.x, edge.y)
	slope, period := FloorDiv(edge.y, common), FloorDiv(edge.x, common)

	// Lower a line of that slope until it rests on the hull.
	var offsets []*big.Int
	for _, point := range above {
		offsets = append(offsets, Sub(Mul(period, point.y), Mul(slope, point.x)))
	}
	simplest := Line{Slope: slope, Offset: slices.MaxFunc(offsets, (*big.Int).Cmp), Divisor: period}

	return Staircase{
		Line:  simplest,
		Tight: outermost(simplest, Zero, inputs),
		Loose: outermost(simplest, Sub(period, One), inputs),
	}
}

type vector struct{ x, y *big.Int }

func (v vector) plus(times *big.Int, step vector) vector {
	return vector{Add(v.x, Mul(times, step.x)), Add(v.y, Mul(times, step.y))}
}

func (v vector) minus(other vector) vector { return vector{Sub(v.x, other.x), Sub(v.y, other.y)} }
func (v vector) reversed() vector          { return vector{Neg(v.x), Neg(v.y)} }

// mirrored returns the line whose answers are the negatives of this one's.
func mirrored(line Line) Line {
	offset := Sub(Sub(line.Divisor, One), line.Offset)
	return Line{Slope: Neg(line.Slope), Offset: offset, Divisor: line.Divisor}
}

// outline returns a few of the points (x, answer), which include every vertex of their upper hull.
//
// Take the whole part out of the slope, and the points lie in level runs. Apart from the two ends,
// only the first point of a run can be a vertex. With the axes swapped, those first points make a
// shorter staircase, which gets the same treatment. origin, across and up place it in the plane.
func outline(line Line, inputs Range) []vector {
	slope, divisor := line.Slope, line.Divisor
	offset := Add(line.Offset, Mul(slope, inputs.Low))
	last := Sub(inputs.High, inputs.Low)
	origin, across, up := vector{inputs.Low, Zero}, vector{One, Zero}, vector{Zero, One}

	var points []vector
	for {
		origin, offset = origin.plus(FloorDiv(offset, divisor), up), Mod(offset, divisor)
		across, slope = across.plus(FloorDiv(slope, divisor), up), Mod(slope, divisor)
		top := FloorDiv(Add(Mul(slope, last), offset), divisor)
		points = append(points, origin, origin.plus(last, across).plus(top, up))
		if top.Sign() == 0 {
			return points
		}

		origin, across, up = origin.plus(top, up), up.reversed(), across.reversed()
		slope, offset, divisor = divisor, Sub(offset, Mul(divisor, top)), slope
		last = Sub(top, One)
	}
}

// upperHull returns the vertices from left to right, with none in the middle of an edge.
func upperHull(points []vector) []vector {
	slices.SortFunc(points, func(a, b vector) int { return a.x.Cmp(b.x) })
	points = slices.CompactFunc(points, func(a, b vector) bool { return a.x.Cmp(b.x) == 0 })

	var hull []vector
	for _, point := range points {
		for len(hull) >= 2 && !turnsDown(hull[len(hull)-2], hull[len(hull)-1], point) {
			hull = hull[:len(hull)-1]
		}
		hull = append(hull, point)
	}
	return hull
}

func turnsDown(a, b, c vector) bool {
	in, out := b.minus(a), c.minus(b)
	return Mul(out.y, in.x).Cmp(Mul(in.y, out.x)) < 0
}

func longestEdge(hull []vector) vector {
	longest := vector{One, Zero} // Any whole slope suits a single point.
	for i := 1; i < len(hull); i++ {
		if edge := hull[i].minus(hull[i-1]); edge.x.Cmp(longest.x) >= 0 {
			longest = edge
		}
	}
	return longest
}

// outermost returns the first and last inputs at which a line in lowest terms has this remainder.
func outermost(line Line, remainder *big.Int, inputs Range) Range {
	period := line.Divisor
	solution := Mul(Sub(remainder, line.Offset), new(big.Int).ModInverse(line.Slope, period))
	return Range{
		Low:  Add(inputs.Low, Mod(Sub(solution, inputs.Low), period)),
		High: Sub(inputs.High, Mod(Sub(inputs.High, solution), period)),
	}
}

// FirstDifference also takes about as many steps as Euclid's algorithm.
func FirstDifference(a, b Line, start, stop *big.Int) *big.Int {
	direction := big.NewInt(int64(stop.Cmp(start)))
	fromStart := func(line Line) Line {
		offset := Add(line.Offset, Mul(line.Slope, start))
		return Line{Slope: Mul(line.Slope, direction), Offset: offset, Divisor: line.Divisor}
	}

	length := Add(Mul(Sub(stop, start), direction), One)
	agreed := agreement(fromStart(a), fromStart(b), length)
	if agreed.Cmp(length) == 0 {
		return nil
	}
	return Add(start, Mul(agreed, direction))
}

// agreement returns the least input from 0 up at which the lines differ, or length if that's less.
//
// Take the same whole parts out of both, and they start in a level run at 0. If both then rise,
// they agree for as long as their runs start together. With the axes swapped, those starts make
// shorter staircases, which get the same treatment.
func agreement(a, b Line, length *big.Int) *big.Int {
	base := answer(a, Zero)
	if length.Sign() == 0 || base.Cmp(answer(b, Zero)) != 0 {
		return Zero
	}

	whole := Max(FloorDiv(a.Slope, a.Divisor), FloorDiv(b.Slope, b.Divisor))
	a, b = leveled(a, whole, base), leveled(b, whole, base)

	sharedRuns := Zero
	if a.Slope.Sign() > 0 && b.Slope.Sign() > 0 {
		sharedRuns = agreement(nextRuns(a), nextRuns(b), answer(a, Sub(length, One)))
	}

	for _, line := range []Line{a, b} {
		if line.Slope.Sign() != 0 {
			length = Min(length, answer(nextRuns(line), sharedRuns))
		}
	}
	return length
}

func answer(line Line, x *big.Int) *big.Int {
	return FloorDiv(Add(Mul(line.Slope, x), line.Offset), line.Divisor)
}

// leveled returns the line whose answers are less by whole*x + base.
func leveled(line Line, whole, base *big.Int) Line {
	return Line{
		Slope:   Sub(line.Slope, Mul(whole, line.Divisor)),
		Offset:  Sub(line.Offset, Mul(base, line.Divisor)),
		Divisor: line.Divisor,
	}
}

// nextRuns takes a sloping line whose first answer is 0. It returns the line that gives, for each
// y, the first input whose answer is further from 0 than y.
func nextRuns(line Line) Line {
	if line.Slope.Sign() < 0 {
		line = mirrored(line)
	}
	offset := Add(Sub(line.Divisor, line.Offset), Sub(line.Slope, One))
	return Line{Slope: line.Divisor, Offset: offset, Divisor: line.Slope}
}
