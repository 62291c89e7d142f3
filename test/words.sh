# The other scripts here read this in. It has no #! line, so it isn't run as a test.

# Prints $1 words of the letters A, I and W, one on each line. They're the same every time.
words() {
  awk -v count="$1" 'BEGIN {
    split("I A AW WAI IAWA WAIWA AAWIIW WWAIAIA", choices, " ")
    while (count-- > 0) {
      seed = (seed * 75 + 74) % 65537
      print choices[seed % 8 + 1]
    }
  }'
}
