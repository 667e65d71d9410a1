pupil,class,question,answer
Amina,4 East,A1,85
Baraka,4 East,A1,75
Chebet,4 East,A1,85
Daudi,4 East,A1,75
Faith,4 East,A1,Ans 85
Juma,4 East,A1,75
Akinyi,4 West,A1,85
Kamau,4 West,A1,715
Mumbua,4 West,A1,85
Njeri,4 West,A1,85
Omondi,4 West,A1,jibu ni 85
Amina,4 East,A2,425
Baraka,4 East,A2,315
Chebet,4 East,A2,31115
Daudi,4 East,A2,please resend
Faith,4 East,A2,315
Juma,4 East,A2,jibu ni 31115
Akinyi,4 West,A2,315
Kamau,4 West,A2,425
Mumbua,4 West,A2,425
Njeri,4 West,A2,435
Omondi,4 West,A2,315
Amina,4 East,A3,372
Baraka,4 East,A3,362
Chebet,4 East,A3,372
Daudi,4 East,A3,362
Faith,4 East,A3,615
Juma,4 East,A3,362
Akinyi,4 West,A3,372
Kamau,4 West,A3,372
Mumbua,4 West,A3,372
Njeri,4 West,A3,362
Omondi,4 West,A3,please resend
Amina,4 East,S1,12
Baraka,4 East,S1,20
Chebet,4 East,S1,28
Daudi,4 East,S1,28
Faith,4 East,S1,12
Juma,4 East,S1,28
Akinyi,4 West,S1,28
Kamau,4 West,S1,28
Mumbua,4 West,S1,jibu ni 28
Njeri,4 West,S1,22
Omondi,4 West,S1,28
Brian,5 East,S1,12
Halima,5 East,S1,20
Kiprop,5 East,S1,12
Makena,5 East,S1,28
Otieno,5 East,S1,Ans 12
Zawadi,5 East,S1,12
Amina,4 East,S2,286
Baraka,4 East,S2,376
Chebet,4 East,S2,424
Daudi,4 East,S2,366
Faith,4 East,S2,286
Juma,4 East,S2,376
Akinyi,4 West,S2,376
Kamau,4 West,S2,286
Mumbua,4 West,S2,476
Njeri,4 West,S2,376
Omondi,4 West,S2,jibu ni 286
Brian,5 East,S2,366.
Halima,5 East,S2,286
Kiprop,5 East,S2,424
Makena,5 East,S2,jibu ni 424
Otieno,5 East,S2,376.
Zawadi,5 East,S2,476.
Amina,4 East,S3,Ans 35
Baraka,4 East,S3,30.
Chebet,4 East,S3,25
Daudi,4 East,S3,30
Faith,4 East,S3,35.
Juma,4 East,S3,jibu ni 25
Akinyi,4 West,S3,25
Kamau,4 West,S3,35
Mumbua,4 West,S3,24
Njeri,4 West,S3,35
Omondi,4 West,S3,35
Brian,5 East,S3,please resend
Halima,5 East,S3,25
Kiprop,5 East,S3,Ans 35
Makena,5 East,S3,35
Otieno,5 East,S3,24
Zawadi,5 East,S3,35
Brian,5 East,M1,jibu ni 282
Halima,5 East,M1,Ans 282
Kiprop,5 East,M1,jibu ni 242
Makena,5 East,M1,282
Otieno,5 East,M1,Ans 242
Zawadi,5 East,M1,282
Brian,5 East,M2,312
Halima,5 East,M2,312
Kiprop,5 East,M2,322
Makena,5 East,M2,115
Otieno,5 East,M2,jibu ni 322
Zawadi,5 East,M2,312
Brian,5 East,D1,24
Halima,5 East,D1,200
Kiprop,5 East,D1,214
Makena,5 East,D1,Ans 204
Otieno,5 East,D1,204
Zawadi,5 East,D1,204
Brian,5 East,D2,3 r 2
Halima,5 East,D2,3 r 2
Kiprop,5 East,D2,3
Makena,5 East,D2,3 r 2
Otieno,5 East,D2,jibu ni 2 r 7
Zawadi,5 East,D2,Ans 3.2
Brian,5 East,D3,32.1
Halima,5 East,D3,32 rem 1
Kiprop,5 East,D3,32.
Makena,5 East,D3,jibu ni 32.1
Otieno,5 East,D3,32.1
Zawadi,5 East,D3,Ans 32.1
Achieng,6 North,F1,2/6
Hassan,6 North,F1,jibu ni 5/6
Jeptoo,6 North,F1,2/5.
Mutua,6 North,F1,5/6
Nafula,6 North,F1,2/6.
Wanjiku,6 North,F1,5/6
Wekesa,6 North,F1,5/6
Achieng,6 North,F2,2/2
Hassan,6 North,F2,2/12
Jeptoo,6 North,F2,1
Mutua,6 North,F2,7/12
Nafula,6 North,F2,Ans 2/2
Wanjiku,6 North,F2,1
Wekesa,6 North,F2,7/12
Achieng,6 North,F3,6/5
Hassan,6 North,F3,6/25
Jeptoo,6 North,F3,10/15
Mutua,6 North,F3,6/5.
Nafula,6 North,F3,10/15
Wanjiku,6 North,F3,6/25
Wekesa,6 North,F3,6/5
Achieng,6 North,F4,8/9
Hassan,6 North,F4,Ans 1 1/8
Jeptoo,6 North,F4,1 1/8
Mutua,6 North,F4,9/8
Nafula,6 North,F4,jibu ni 6/12
Wanjiku,6 North,F4,Ans 8/9
Wekesa,6 North,F4,Ans 9/8
Achieng,6 North,P1,3.2
Hassan,6 North,P1,?
Jeptoo,6 North,P1,4.2.
Mutua,6 North,P1,jibu ni 3.12
Nafula,6 North,P1,3.12
Wanjiku,6 North,P1,4.2
Wekesa,6 North,P1,3.12
Achieng,6 North,P2,0.6
Hassan,6 North,P2,0.06
Jeptoo,6 North,P2,jibu ni 0.06
Mutua,6 North,P2,Ans 0.6
Nafula,6 North,P2,sijui
Wanjiku,6 North,P2,0.06
Wekesa,6 North,P2,0.06
Achieng,6 North,P3,3.75
Hassan,6 North,P3,3.75.
Jeptoo,6 North,P3,3.75.
Mutua,6 North,P3,3.57
Nafula,6 North,P3,3.57
Wanjiku,6 North,P3,Ans 3.30
Wekesa,6 North,P3,Ans 1.5
Amina,4 East,W1,17
Baraka,4 East,W1,17
Chebet,4 East,W1,17
Daudi,4 East,W1,Ans 17
Faith,4 East,W1,17
Juma,4 East,W1,17
Akinyi,4 West,W1,7.
Kamau,4 West,W1,sijui
Mumbua,4 West,W1,7
Njeri,4 West,W1,17
Omondi,4 West,W1,7
