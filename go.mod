module nodiv

go 1.22
