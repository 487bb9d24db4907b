thickness,width,min_length,price_per_meter
25,75,1800,0.90
25,100,1800,1.30
25,150,1800,2.20
25,200,1800,3.20
50,100,1800,2.80
50,150,1800,4.50
50,150,4200,5.20
50,200,1800,6.40
50,200,4200,7.40
