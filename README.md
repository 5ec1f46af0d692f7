# nodiv

Finds multiply-and-shift replacements for scaling integers by a fixed fraction, with a proof of the
input range over which each is exact.
