id,topic,question
A1,Addition,47 + 38
A2,Addition,268 + 157
A3,Addition,345 + 27
A4,Addition,26 + 19
A5,Addition,41 + 38
A6,Addition,"1,486 + 2,739"
S1,Subtraction,50 - 38
S2,Subtraction,503 - 127
S3,Subtraction,70 - 45
S4,Subtraction,52 - 38
S5,Subtraction,58 - 32
S6,Subtraction,620 - 158
S7,Subtraction,"4,002 - 1,375"
M1,Multiplication,47 × 6
M2,Multiplication,23 × 14
M3,Multiplication,38 × 4
M4,Multiplication,56 × 27
D1,Division,612 ÷ 3
D2,Division,17 ÷ 5
D3,Division,65 ÷ 2
D4,Division,74 ÷ 3
D5,Division,841 ÷ 4
F1,Fractions,1/2 + 1/3
F2,Fractions,3/4 - 1/6
F3,Fractions,2/5 × 3/5
F4,Fractions,2/3 ÷ 3/4
F5,Fractions,1/4 + 1/6
F6,Fractions,3 × 2/5
F7,Fractions,5/6 - 1/4
P1,Decimals,2.7 + 1.5
P2,Decimals,0.3 × 0.2
P3,Decimals,2.5 + 1.25
P4,Decimals,1.3 × 1.2
P5,Decimals,4.5 ÷ 2
W1,Word problems,Akinyi has 12 mangoes and sells 5. How many are left?
