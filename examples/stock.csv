packet,kind,size_mm,count,carats_each,rate_per_carat
D-100,diamond,1.00,400,0.005,30000
D-120,diamond,1.20,300,0.008,30000
D-135,diamond,1.35,240,0.010,30000
D-150,diamond,1.50,200,0.015,30000
D-175,diamond,1.75,120,0.022,30000
D-200,diamond,2.00,80,0.030,30000
D-250,diamond,2.50,24,0.060,30000
D-400,diamond,4.00,3,0.250,30000
R-125,ruby,1.25,90,0.012,8000
R-150,ruby,1.50,80,0.019,8000
R-175,ruby,1.75,50,0.029,8000
R-200,ruby,2.00,40,0.045,8000
R-250,ruby,2.50,15,0.085,8000
R-300,ruby,3.00,7,0.150,8000
R-600,ruby,6.00,2,1.050,8000
E-150,emerald,1.50,60,0.015,25000
E-200,emerald,2.00,30,0.032,25000
E-250,emerald,2.50,14,0.060,25000
E-700,emerald,7.00,1,1.280,25000
S-150,sapphire,1.50,70,0.019,6000
S-200,sapphire,2.00,36,0.045,6000
S-500,sapphire,5.00,2,0.650,6000
