enterprise,id,name,type,scale
32473,1,gauge,string,
32473,2,microstrain,signed32,0.01
32473,3,temperature_c,signed16,0.1
32473,4,excitation_v,float32,
