cabin,category,rank,beds
Tatu,garden twin,1,2 singles
Paca,garden twin,1,2 singles
Boto,river double,2,1 double
Arara,river double,2,1 double + 1 child bed
Tucano,river double,2,1 double
Onça,canopy suite,3,1 king + 1 bunk
