// The Go side of search.stet. Its types and a main function are generated.
//
// For a given shift, each sample bounds the product n*multiplier + addend from both sides, so that
// its error is small enough to give the right answer. Those bounds are linear, so they're solved
// exactly. Doubling a solution gives one for the next shift, so the least shift that has one can be
// found by bisection. It also has the smallest values, so if they overflow, any other shift's would.
// A signed product keeps all of that, with the input itself as n.
package main

import (
	"math/big"
	"slices"
	"sort"

	. "nodiv/src/arith"
)

// Derive prefers no whole part, then the fewest addends, no sign step, and the smallest shift.
func Derive(request Request) *Recipe {
	wholes := []*big.Int{Zero}
	if request.Whole.Sign() > 0 {
		wholes = append(wholes, request.Whole)
	}

	signSteps := []bool{false}
	if request.IsSignedProduct {
		signSteps = append(signSteps, true)
	}

	for _, whole := range wholes {
		for addends := 0; addends <= 2; addends++ {
			for _, hasSignStep := range signSteps {
				kind := attempt{request: request, addends: addends, whole: whole, hasSignStep: hasSignStep}
				if recipe := kind.shortest(); recipe != nil {
					return recipe
				}
			}
		}
	}
	return nil
}

// shortest returns the recipe of this kind with the smallest shift, or nil if that doesn't fit.
func (a attempt) shortest() *Recipe {
	bits := a.request.Word.Bits
	firstShift, lastShift := 0, a.request.ProductWords*bits-1
	if a.request.ProductWords == 3 {
		// Two words after the point can tell apart any fractions that one word of input can.
		firstShift, lastShift = bits, 2*bits
	}

	at := func(shift int) *Recipe {
		a.shift = shift
		return a.solve()
	}
	if at(lastShift) == nil {
		return nil // No smaller shift has a solution either, which bisecting is slow to find out.
	}
	shift := sort.Search(lastShift, func(shift int) bool { return at(shift) != nil })
	if recipe := at(max(shift, firstShift)); recipe != nil && a.fits(recipe) {
		return recipe
	}
	return nil
}

// operand returns an input or an answer as the recipe has it, which is its magnitude unless the
// product is signed.
func (a attempt) operand(n *big.Int) *big.Int {
	if a.request.IsSignedProduct {
		return n
	}
	return new(big.Int).Abs(n)
}

// fits bounds the constants and the product. The samples include both ends of the range, where the
// product and its parts come nearest to overflowing.
func (a attempt) fits(recipe *Recipe) bool {
	values := []*big.Int{recipe.Multiplier, recipe.Whole, recipe.Addend, recipe.NegativeAddend}
	for _, sample := range a.request.Samples {
		addend := recipe.Addend
		if sample.Input.Sign() < 0 {
			addend = recipe.NegativeAddend
		}
		multiple := Mul(a.operand(sample.Input), recipe.Multiplier)
		values = append(values, multiple, Add(multiple, addend))
	}

	bits := recipe.Word.Bits
	least, most := Zero, Ones(recipe.ProductWords*bits)
	if recipe.IsSignedProduct {
		least, most = leastSigned(recipe.ProductWords*bits), Ones(recipe.ProductWords*bits-1)
	}
	overflows := func(value *big.Int) bool { return value.Cmp(least) < 0 || value.Cmp(most) > 0 }
	return !slices.ContainsFunc(values, overflows) &&
		recipe.Whole.BitLen() <= bits && recipe.Multiplier.BitLen() <= max(1, recipe.ProductWords-1)*bits
}

func leastSigned(bits int) *big.Int { return Neg(Add(Ones(bits-1), One)) }

// A bound compares n*multiplier + addend with limit + ties*threshold, where ties is -1, 0 or 1.
type bound struct {
	n, limit *big.Int
	ties     int
}

func (b bound) plus(other bound) bound {
	return bound{Add(b.n, other.n), Add(b.limit, other.limit), b.ties + other.ties}
}

func (b bound) minus(other bound) bound {
	return bound{Sub(b.n, other.n), Sub(b.limit, other.limit), b.ties - other.ties}
}

// room returns the addend that would make the two sides equal.
func (b bound) room(multiplier, threshold *big.Int) *big.Int {
	return Sub(Add(b.limit, Mul(big.NewInt(int64(b.ties)), threshold)), Mul(b.n, multiplier))
}

// bounds holds the inclusive limits that share one addend.
type bounds struct{ lower, upper []bound }

// differences returns upper bounds with no addend, which hold just if there's room for one.
func (b bounds) differences() []bound {
	var differences []bound
	for _, lower := range b.lower {
		for _, upper := range b.upper {
			differences = append(differences, upper.minus(lower))
		}
	}
	return differences
}

func (b bounds) leastAddend(multiplier, threshold *big.Int) *big.Int {
	var addends []*big.Int
	for _, lower := range b.lower {
		addends = append(addends, lower.room(multiplier, threshold))
	}
	return slices.MaxFunc(addends, (*big.Int).Cmp)
}

type attempt struct {
	request     Request
	addends     int // With two, each sign has its own.
	whole       *big.Int
	hasSignStep bool
	shift       int
}

// leastProduct returns the least one for which n*whole + (product >> shift) is y.
func (a attempt) leastProduct(n, y *big.Int) *big.Int {
	return new(big.Int).Lsh(Sub(y, Mul(n, a.whole)), uint(a.shift))
}

// window returns the least and greatest products that give the sample's answer.
func (a attempt) window(sample Sample) (lower, upper bound) {
	n, answer := a.operand(sample.Input), a.operand(sample.Answer)
	unstepped := answer
	if a.hasSignStep && n.Sign() < 0 {
		unstepped = Sub(answer, One)
	}
	least := a.leastProduct(n, unstepped)
	lower, upper = bound{n, least, 0}, bound{n, Add(least, Ones(a.shift)), 0}

	// The tie step moves each boundary from an even answer to an odd one up by the threshold.
	if a.request.AllowsTieStep {
		if answer.Bit(0) == 0 {
			upper.ties = 1
		} else {
			lower.ties = 1
		}
	}
	return lower, upper
}

// groups returns the bounds for each addend, with that of negative inputs last. They keep each
// sample's product in its window, and the addend at 0 or more.
func (a attempt) groups() []bounds {
	zero := bound{Zero, Zero, 0}
	groups := []bounds{{lower: []bound{zero}}}
	switch a.addends {
	case 0:
		groups[0].upper = []bound{zero}
	case 2:
		groups = append(groups, bounds{lower: []bound{zero}})
	}

	for _, sample := range a.request.Samples {
		group := &groups[0]
		if sample.Input.Sign() < 0 {
			group = &groups[len(groups)-1]
		}
		lower, upper := a.window(sample)
		group.lower, group.upper = append(group.lower, lower), append(group.upper, upper)

		// In a one-word line, y has to fit before the sign step too.
		if a.hasSignStep && a.request.ProductWords == 1 && sample.Answer.Cmp(leastSigned(a.request.Word.Bits)) == 0 {
			group.lower = append(group.lower, bound{sample.Input, a.leastProduct(sample.Input, sample.Answer), 0})
		}
	}
	return groups
}

// solve returns the recipe with the least multiplier, then threshold, then addends, or nil.
func (a attempt) solve() *Recipe {
	// These are the differences by their ties, starting with 0 <= threshold < 2^shift.
	byTies := map[int][]bound{1: {{Zero, Zero, 1}}, -1: {{Zero, Ones(a.shift), -1}}}
	groups := a.groups()
	for _, group := range groups {
		for _, difference := range group.differences() {
			byTies[difference.ties] = append(byTies[difference.ties], difference)
		}
	}

	for {
		multiplier := leastMultiplier(byTies[0])
		if multiplier == nil {
			return nil
		}

		// The threshold drops out of the sum of two opposite bounds. There are thousands of those
		// sums, so only one that rules out this multiplier is added.
		atLeast, atMost := tightest(byTies[1], multiplier), tightest(byTies[-1], multiplier)
		sum := atLeast.plus(atMost)
		if sum.room(multiplier, Zero).Sign() >= 0 {
			return a.recipe(groups, multiplier, Neg(atLeast.room(multiplier, Zero)))
		}
		byTies[0] = append(byTies[0], sum)
	}
}

func (a attempt) recipe(groups []bounds, multiplier, threshold *big.Int) *Recipe {
	return &Recipe{
		Bias:            Zero,
		Word:            a.request.Word,
		ProductWords:    a.request.ProductWords,
		Multiplier:      multiplier,
		Shift:           a.shift,
		Addend:          groups[0].leastAddend(multiplier, threshold),
		NegativeAddend:  groups[len(groups)-1].leastAddend(multiplier, threshold),
		Whole:           a.whole,
		Tie:             threshold,
		IsSignedProduct: a.request.IsSignedProduct,
		HasSignStep:     a.hasSignStep,
	}
}

// leastMultiplier returns the least one with n*multiplier <= limit for every bound, or nil.
func leastMultiplier(all []bound) *big.Int {
	least := Zero
	isBroken := func(b bound) bool { return Mul(b.n, least).Cmp(b.limit) > 0 }
	for _, each := range all {
		if each.n.Sign() < 0 && isBroken(each) {
			least = CeilDiv(Neg(each.limit), Neg(each.n))
		}
	}
	if slices.ContainsFunc(all, isBroken) {
		return nil
	}
	return least
}

// tightest returns the bound that this multiplier leaves the least room.
func tightest(all []bound, multiplier *big.Int) bound {
	best, least := all[0], all[0].room(multiplier, Zero)
	for _, each := range all[1:] {
		if room := each.room(multiplier, Zero); room.Cmp(least) < 0 {
			best, least = each, room
		}
	}
	return best
}
