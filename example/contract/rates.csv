service,zone,up_to,price
ground,2,1,9.00
ground,2,5,12.00
ground,2,10,16.00
ground,2,20,24.00
ground,2,70,60.00
ground,5,1,11.00
ground,5,5,16.00
ground,5,10,20.00
ground,5,20,32.00
ground,5,70,84.00
ground,8,1,13.00
ground,8,5,20.00
ground,8,10,28.00
ground,8,20,44.00
ground,8,70,120.00
express,2,5,35.00
express,2,20,70.00
express,5,5,55.00
express,5,20,110.00
