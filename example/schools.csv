school,level,students,start,day_length,earliest_start,latest_start
Lincoln High,high,446,7:30,7:00,7:15,9:00
Cedar Elementary,elementary,190,8:30,6:30,7:30,9:15
Douglass Middle,middle,330,8:00,6:50,7:20,9:00
Maple Elementary,elementary,196,8:15,6:30,7:30,9:15
Willow Elementary,elementary,192,8:40,6:20,7:30,9:15
Valley High,high,344,7:30,7:00,7:15,9:00
