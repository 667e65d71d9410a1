// The faulty methods that the program knows. src/methods/ carries them out.

pub table Slip            | title: Str {
  forgets_carry           | "Forgets the carry"
  writes_whole_total      | "Writes a column's whole total"
  carries_wrong_digit     | "Carries the wrong digit"
  lines_up_on_left        | "Lines numbers up on the left"
  smaller_from_larger     | "Takes the smaller digit from the larger"
  zero_if_too_small       | "Writes 0 if the top is too small"
  zero_minus_digit        | "Thinks 0 take away 7 is 7"
  borrows_for_free        | "Borrows without taking one off"
  borrows_past_zero       | "Jumps over a 0 to borrow"
  borrows_from_zero       | "Turns 0 into 9 and stops"
  product_forgets_carry   | "Forgets the carry when multiplying"
  adds_carry_first        | "Adds the carry before multiplying"
  writes_whole_products   | "Writes the products side by side"
  leaves_out_row_zeros    | "Leaves the 0 off the tens row"
  multiplies_by_columns   | "Multiplies column by column"
  keeps_decimal_places    | "Keeps the point where it was"
  skips_quotient_zero     | "Misses out a 0 when dividing"
  never_carries_remainder | "Divides each digit by itself"
  drops_remainder         | "Leaves out the remainder"
  remainder_as_decimal    | "Writes the remainder as a decimal"
  adds_bottoms            | "Adds the bottoms of fractions"
  subtracts_bottoms       | "Subtracts the bottoms of fractions"
  keeps_old_tops          | "Changes the bottoms but not the tops"
  keeps_larger_bottom     | "Keeps the larger bottom"
  multiplies_bottoms_only | "Multiplies the bottoms only"
  keeps_shared_bottom     | "Keeps the bottom when multiplying"
  cross_multiplies        | "Multiplies fractions crosswise"
  scales_top_and_bottom   | "Multiplies top and bottom by the whole"
  forgets_to_flip         | "Forgets to flip when dividing"
  flips_first             | "Flips the first fraction"
  flips_both              | "Flips both fractions"
  ignores_point           | "Ignores the decimal point"
  splits_at_point         | "Works each side of the point apart"
  adds_instead            | "Adds instead"
  subtracts_instead       | "Subtracts instead"
  multiplies_instead      | "Multiplies instead"
}

pub table description(slip: Slip) -> Str {
  :forgets_carry           => "Writes the ones of a column's total, and never adds its ten to the next."
  :writes_whole_total      => "Writes both digits of a column's total in the answer, and carries nothing."
  :carries_wrong_digit     => "Writes the tens digit of a column's total, and carries the ones digit."
  :lines_up_on_left        => "Puts the first digits under each other, and not the ones."
  :smaller_from_larger     => "Never borrows, and takes the smaller digit from the larger whichever is on top."
  :zero_if_too_small       => "Writes 0 in any column that would need a borrow."
  :zero_minus_digit        => "Borrows properly, except under a 0, where the lower digit is copied down."
  :borrows_for_free        => "Adds ten to the top digit, but leaves the next column as it was."
  :borrows_past_zero       => "Borrows from beyond a 0, and leaves the 0 where it should become 9."
  :borrows_from_zero       => "Makes a 0 into 9 to borrow, but takes nothing from the digit beyond it."
  :product_forgets_carry   => "Writes the ones of each product, and never adds its tens to the next."
  :adds_carry_first        => "Adds the carry to the next digit, and so multiplies the carry too."
  :writes_whole_products   => "Writes each digit's whole product in the answer, and carries nothing."
  :leaves_out_row_zeros    => "Starts every row of a long multiplication in the ones column."
  :multiplies_by_columns   => "Multiplies ones by ones and tens by tens, as if adding."
  :keeps_decimal_places    => "Gives a product as many decimal places as a sum would have."
  :skips_quotient_zero     => "Writes nothing, and not 0, where the divisor doesn't go."
  :never_carries_remainder => "Throws away what's left over from each digit, and doesn't carry it."
  :drops_remainder         => "Divides properly, but gives only the whole part."
  :remainder_as_decimal    => "Puts the remainder straight after a point, so that 3 r 2 becomes 3.2."
  :adds_bottoms            => "Adds the tops, and adds the bottoms too."
  :subtracts_bottoms       => "Takes the smaller top from the larger, and does the same with the bottoms."
  :keeps_old_tops          => "Finds the lowest common bottom, but doesn't scale the tops to match."
  :keeps_larger_bottom     => "Uses the tops as they stand, over the larger of the two bottoms."
  :multiplies_bottoms_only => "Uses the tops as they stand, over the product of the bottoms."
  :keeps_shared_bottom     => "Multiplies the tops, but keeps a shared bottom, as if adding."
  :cross_multiplies        => "Multiplies each top by the other fraction's bottom."
  :scales_top_and_bottom   => "Multiplies both parts of a fraction by a whole number."
  :forgets_to_flip         => "Turns ÷ into ×, but leaves the second fraction as it was."
  :flips_first             => "Turns the wrong fraction upside down, and multiplies."
  :flips_both              => "Turns both fractions upside down, and multiplies."
  :ignores_point           => "Works with the digits as whole numbers, whatever places they have."
  :splits_at_point         => "Treats a decimal as two whole numbers, so that 2.7 + 1.5 is 3.12."
  :adds_instead            => "Reads − or × as +, and then adds correctly."
  :subtracts_instead       => "Reads + or ÷ as −, and then subtracts correctly."
  :multiplies_instead      => "Reads + as ×, and then multiplies correctly."
}
