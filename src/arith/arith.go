// Package arith wraps math/big in functions that leave their arguments alone, so that formulas can
// be written as expressions.
package arith

import (
	"math/big"
	"slices"
)

// Zero and One are shared, and must not be changed.
var Zero, One = big.NewInt(0), big.NewInt(1)

func Add(a, b *big.Int) *big.Int { return new(big.Int).Add(a, b) }
func Sub(a, b *big.Int) *big.Int { return new(big.Int).Sub(a, b) }
func Mul(a, b *big.Int) *big.Int { return new(big.Int).Mul(a, b) }
func Neg(a *big.Int) *big.Int    { return new(big.Int).Neg(a) }

// FloorDiv, CeilDiv and Mod need a positive divisor.
func FloorDiv(a, divisor *big.Int) *big.Int { return new(big.Int).Div(a, divisor) }
func CeilDiv(a, divisor *big.Int) *big.Int  { return Neg(FloorDiv(Neg(a), divisor)) }
func Mod(a, divisor *big.Int) *big.Int      { return new(big.Int).Mod(a, divisor) }

// Ones returns the largest number that has this many bits.
func Ones(bits int) *big.Int { return Sub(new(big.Int).Lsh(One, uint(bits)), One) }

func Min(a, b *big.Int) *big.Int { return slices.MinFunc([]*big.Int{a, b}, (*big.Int).Cmp) }
func Max(a, b *big.Int) *big.Int { return slices.MaxFunc([]*big.Int{a, b}, (*big.Int).Cmp) }
