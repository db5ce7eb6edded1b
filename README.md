# zeckendorf

A Stet package for arithmetic on numbers that are written as sums of Fibonacci numbers.
