// The courts hear as many cases as anyone likes, and the higher ones hear harder cases.
import ./generator { Recipe }

pub table Court | title: Str         | summary: Str {
  petty         | "Petty Sessions"   | "5 × 5, by plain steps"
  quarter       | "Quarter Sessions" | "6 × 6, with lanterns"
  assizes       | "The Assizes"      | "6 × 6, with cross-examination"
  high          | "The High Court"   | "7 × 7, with everything"
}

pub fn Court.recipe(self) -> Recipe {
  match self {
    :petty => Recipe { size: 5, household_sizes: [3, 3, 3, 2, 2], has_lanterns: false }
    :quarter => Recipe { size: 6, household_sizes: [3, 3, 3, 3, 3, 2] }
    :assizes => Recipe { size: 6, household_sizes: [3, 3, 3, 3, 3, 2], cross_examinations: 2 }
    :high => Recipe { size: 7, household_sizes: [4, 4, 4, 3, 3, 3], cross_examinations: 3 }
  }
}
