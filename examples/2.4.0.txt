release 2.4.0

states door
  0 closed
  1 opening
  2 open
  3 closing

# Each row of a flags table is a bit's position.
flags chain
  0 pit switch
  1 governor
  2 car gate

message 101 Door {u8 states door} at floor {i8}
message 102 Safety chain open: {u8 flags chain}
message 103 Stopped {i16 decimals 1} mm off level
message 104 Brake released
