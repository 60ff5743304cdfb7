// Student's t for 95.45%, two-sided, rounded upward to two decimals (GUM G.3 and table G.2).
import ./correlation { Hundredths }
import ./source { Degrees }

// The last row also holds for any larger number of degrees, since t only falls toward 2.000002.
pub table t(degrees: Degrees) -> Hundredths {
  1           => 13.97
  2           => 4.53
  3           => 3.31
  4           => 2.87
  5           => 2.65
  6           => 2.52
  7           => 2.43
  8           => 2.37
  9           => 2.32
  10          => 2.29
  11          => 2.26
  12          => 2.24
  13          => 2.22
  14          => 2.20
  15          => 2.19
  16          => 2.17
  17          => 2.16
  18..=19     => 2.15
  20          => 2.14
  21..=22     => 2.13
  23          => 2.12
  24..=26     => 2.11
  27..=28     => 2.10
  29..=32     => 2.09
  33..=36     => 2.08
  37..=42     => 2.07
  43..=51     => 2.06
  52..=63     => 2.05
  64..=84     => 2.04
  85..=126    => 2.03
  127..=251   => 2.02
  252..=1_000 => 2.01
}
