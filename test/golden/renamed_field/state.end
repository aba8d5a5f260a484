
807354981 6024 14 2 4132
