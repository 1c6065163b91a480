0 go day
