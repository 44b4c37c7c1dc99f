name,address,latitude,longitude,minutes,visits,days,min_gap,max_gap,driver
Harbour Cafe,"2 Quay Street, Bristol",51.4490,-2.5990,40,8,,,,
Clifton Dental,"14 The Mall, Bristol",51.4560,-2.6200,45,4,Mon-Thu,,,
Redland Nursery,"8 Elm Lane, Bristol",51.4720,-2.6060,60,8,Mon Thu,,,
Mrs Okafor,"31 Hill View, Bristol",51.4610,-2.6150,30,2,,,,Ann
Marina Gym,"1 Dock Road, Portishead",51.4870,-2.7600,60,4,,,,
Pier Tea Room,"9 The Beach, Clevedon",51.4420,-2.8610,45,2,Tue-Fri,,,
Abbey Hotel,"3 North Parade, Bath",51.3805,-2.3570,75,8,,3,4,
Crescent Books,"22 Brock Street, Bath",51.3870,-2.3660,30,2,,,,
Weir Bakery,"6 Silver Street, Bradford-on-Avon",51.3470,-2.2510,40,4,Mon Tue,,,
Dr Shah,"17 Barton Close, Bradford-on-Avon",51.3440,-2.2560,30,1,Wed Fri,,,
Station Vets,"4 High Street, Keynsham",51.4160,-2.4970,45,2,,,,
Hillside School,"7 Church Road, Bath",51.3720,-2.3400,45,4,,,,
