#!/bin/sh
# Runs the built program, $PROGRAM, on inputs far larger than a real experiment.
set -eu

# Runs the program on the file `in`, and checks its exit code and one line of its output.
expect() {
  code=0
  timeout 60 "$PROGRAM" in > out 2>&1 || code=$?
  if [ "$code" != "$1" ] || ! grep -qF -- "$2" out; then
    echo "expected exit code $1 and '$2', but got $code: $(head -c 500 out)"
    exit 1
  fi
}

# A hundred quantities, half of them fixed at scales that don't agree.
for n in $(seq 100); do
  echo "quantity q$n M^$((n % 3 - 1)) L^$((n % 7 - 3)) T^$((n % 5 - 2))"
  if [ $((n % 2)) = 0 ]; then echo "scale q$n = 1/$n"; fi
done > in
expect 1 "Pi97 = "

# Two scales that differ only in their 5,000th decimal place.
zeros=$(printf '%04999d' 0)
printf 'quantity a L\nquantity b L\nscale a = 1.%s1\nscale b = 1.%s2\n' "$zeros" "$zeros" > in
expect 1 "Pi1 can't match"

# Exponents of 5,000 digits.
printf 'quantity a L\nquantity b L^1%s\nscale a = 1/2\n' "$zeros" > in
expect 0 "(1/2)^1$zeros"

printf 'quantity \377 L\n' > in
expect 2 "isn't UTF-8"
