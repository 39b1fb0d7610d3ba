// The trampled plots of the cases that tests play to a verdict, row by row.

// The first case has a tree on B3, and the goat did it.
pub const first_answer = "C1 C2 D2 C3 D3 C4"

pub table answer_to(id: Str) -> Str {
  "1"          => first_answer
  "2"          => "C1 C2 D2 B3 C3 D3 C4"
  "petty-1"    => "A1 B1 C1 D1 A2 C2 A3 C3 D3 A4 B4"
  "petty-2"    => "A2 D2 A3 C3 D3 A4 C4 D4 A5 B5 C5"
  "quarter-1"  => "B3 C3 D3 A4 B4 C4 E4 F4 C5 D5 E5 F5 D6 F6"
  "high-1"     => "D1 G1 C2 D2 E2 F2 G2 D3 E3 F3 D4 F4 E5 F5 G5 F6 G6 E7 F7 G7"
  "2027-01-04" => "A2 A3 B3 A4 C4 D4 E4 A5 B5 C5"
  "2027-01-05" => "A1 B1 C1 D1 E1 A2 B2 C2 A3 B3 B4 C4"
  "2027-01-08" => "C1 C2 A3 B3 C3 E3 A4 C4 E4 F4 C5 D5 E5 D6 E6 F6"
  else         => panic("that case's answer isn't listed")
}
