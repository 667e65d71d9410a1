// The faulty methods that the program knows. src/methods/ carries them out.

pub table Slip        | title: Str {
  forgets_carry       | "Forgets the carry"
  writes_whole_total  | "Writes a column's whole total"
  carries_wrong_digit | "Carries the wrong digit"
  lines_up_on_left    | "Lines numbers up on the left"
}

pub table description(slip: Slip) -> Str {
  :forgets_carry       => "Writes the ones of a column's total, and never adds its ten to the next."
  :writes_whole_total  => "Writes both digits of a column's total in the answer, and carries nothing."
  :carries_wrong_digit => "Writes the tens digit of a column's total, and carries the ones digit."
  :lines_up_on_left    => "Puts the first digits under each other, and not the ones."
}
