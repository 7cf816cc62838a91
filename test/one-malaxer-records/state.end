
698115423 2195 17 2 1500
