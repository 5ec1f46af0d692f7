// The Go side of search.stet. Its types and a main function are generated.
//
// For a given shift, each sample bounds the product n*multiplier + addend from both sides, so that
// its error is small enough to give the right answer. Those bounds are linear, so they're solved
// exactly. Doubling a solution gives one for the next shift, so the least shift that has one can be
// found by bisection. It also has the smallest values, so if they overflow, any other shift's would.
package main

import (
	"math/big"
	"slices"
	"sort"

	. "nodiv/src/arith"
)

// Derive prefers no whole part, then the fewest steps, and then the smallest shift.
func Derive(request Request) *Recipe {
	shapes := []func(attempt) *Recipe{attempt.withNoAddend, attempt.withOneAddend, attempt.withAddendPerSign}
	if request.HasTies {
		shapes = append(shapes, attempt.withTieStep)
	}

	bits := request.Word.Bits
	wholes := []*big.Int{Zero}
	if request.Whole.Sign() > 0 {
		wholes = append(wholes, request.Whole)
	}

	firstShift, lastShift := 0, request.ProductWords*bits-1
	if request.ProductWords == 3 {
		// Two words after the point can tell apart any fractions that one word of input can.
		firstShift, lastShift = bits, 2*bits
	}

	for _, whole := range wholes {
		for _, shape := range shapes {
			at := func(shift int) *Recipe { return shape(attempt{request, whole, shift}) }
			shift := sort.Search(lastShift, func(shift int) bool { return at(shift) != nil })
			if recipe := at(max(shift, firstShift)); recipe != nil && fits(recipe, request.Samples) {
				return recipe
			}
		}
	}
	return nil
}

// fits bounds the constants and the product. The samples include both ends of the range, where the
// product is largest.
func fits(recipe *Recipe, samples []Sample) bool {
	bits := recipe.Word.Bits
	for _, sample := range samples {
		n, addend := sample.Input, recipe.Addend
		if n.Sign() < 0 {
			n, addend = Neg(n), recipe.NegativeAddend
		}
		if Add(Mul(n, recipe.Multiplier), addend).BitLen() > recipe.ProductWords*bits {
			return false
		}
	}
	return recipe.Whole.BitLen() <= bits && recipe.Multiplier.BitLen() <= max(1, recipe.ProductWords-1)*bits
}

// A bound is a limit on n*multiplier + addend.
type bound struct{ n, limit *big.Int }

func (b bound) addendAt(multiplier *big.Int) *big.Int { return Sub(b.limit, Mul(b.n, multiplier)) }

// bounds holds the inclusive limits that share one addend.
type bounds struct{ lower, upper []bound }

func (b bounds) leastAddend(multiplier *big.Int) *big.Int {
	var addends []*big.Int
	for _, lower := range b.lower {
		addends = append(addends, lower.addendAt(multiplier))
	}
	return slices.MaxFunc(addends, (*big.Int).Cmp)
}

type attempt struct {
	request Request
	whole   *big.Int
	shift   int
}

// window returns the least and greatest products that shift down to the sample's answer.
func (a attempt) window(sample Sample) (lower, upper bound) {
	n, answer := new(big.Int).Abs(sample.Input), new(big.Int).Abs(sample.Answer)
	least := new(big.Int).Lsh(Sub(answer, Mul(n, a.whole)), uint(a.shift))
	return bound{n, least}, bound{n, Add(least, Ones(a.shift))}
}

// boundsFor keeps each sample's product in its window, and the addend at 0 or more.
func (a attempt) boundsFor(samples []Sample, window func(Sample) (bound, bound)) bounds {
	all := bounds{lower: []bound{{Zero, Zero}}}
	for _, sample := range samples {
		lower, upper := window(sample)
		all.lower, all.upper = append(all.lower, lower), append(all.upper, upper)
	}
	return all
}

// leastMultiplier returns the least multiplier that leaves room for each group's addend, or nil.
func leastMultiplier(groups []bounds) *big.Int {
	// Subtracting a lower bound from an upper one leaves n*multiplier <= limit, with no addend.
	var differences []bound
	for _, group := range groups {
		for _, lower := range group.lower {
			for _, upper := range group.upper {
				differences = append(differences, bound{Sub(upper.n, lower.n), Sub(upper.limit, lower.limit)})
			}
		}
	}

	least := Zero
	isBroken := func(b bound) bool { return Mul(b.n, least).Cmp(b.limit) > 0 }
	for _, difference := range differences {
		if difference.n.Sign() < 0 && isBroken(difference) {
			least = CeilDiv(Neg(difference.limit), Neg(difference.n))
		}
	}
	if slices.ContainsFunc(differences, isBroken) {
		return nil
	}
	return least
}

// solve returns a recipe whose addends both meet the first group of bounds, or nil.
func (a attempt) solve(groups ...bounds) *Recipe {
	multiplier := leastMultiplier(groups)
	if multiplier == nil {
		return nil
	}

	addend := groups[0].leastAddend(multiplier)
	return &Recipe{
		Word:           a.request.Word,
		ProductWords:   a.request.ProductWords,
		Multiplier:     multiplier,
		Shift:          a.shift,
		Addend:         addend,
		NegativeAddend: addend,
		Whole:          a.whole,
		Tie:            Zero,
	}
}

func (a attempt) withNoAddend() *Recipe {
	all := a.boundsFor(a.request.Samples, a.window)
	all.upper = append(all.upper, bound{Zero, Zero})
	return a.solve(all)
}

func (a attempt) withOneAddend() *Recipe {
	return a.solve(a.boundsFor(a.request.Samples, a.window))
}

func (a attempt) withAddendPerSign() *Recipe {
	var negatives, others []Sample
	for _, sample := range a.request.Samples {
		if sample.Input.Sign() < 0 {
			negatives = append(negatives, sample)
		} else {
			others = append(others, sample)
		}
	}

	negative := a.boundsFor(negatives, a.window)
	recipe := a.solve(a.boundsFor(others, a.window), negative)
	if recipe != nil {
		recipe.NegativeAddend = negative.leastAddend(recipe.Multiplier)
	}
	return recipe
}

// The tie step moves each boundary from an even answer to an odd one up by the threshold. So those
// boundaries bound a second addend, which is the real one less the threshold.
func (a attempt) withTieStep() *Recipe {
	var lowered bounds
	for _, sample := range a.request.Samples {
		if lower, upper := a.window(sample); sample.Answer.Bit(0) == 0 {
			lowered.upper = append(lowered.upper, upper)
		} else {
			lowered.lower = append(lowered.lower, lower)
		}
	}

	widestWindow := func(sample Sample) (bound, bound) {
		lower, upper := a.window(sample)
		if sample.Answer.Bit(0) == 0 {
			upper.limit = Add(upper.limit, Ones(a.shift))
		}
		return lower, upper
	}

	recipe := a.solve(a.boundsFor(a.request.Samples, widestWindow), lowered)
	if recipe == nil {
		return nil
	}

	for _, upper := range lowered.upper {
		if needed := Sub(recipe.Addend, upper.addendAt(recipe.Multiplier)); needed.Cmp(recipe.Tie) > 0 {
			recipe.Tie = needed
		}
	}
	return recipe
}
