release 2.5.0

# State 3 has a new meaning in this release.
states door
  0 closed
  1 opening
  2 open
  3 nudging
  4 closing

flags chain
  0 pit switch
  1 governor
  2 car gate

message 101 Door {u8 states door} at floor {i8}
message 102 Safety chain open: {u8 flags chain}
message 103 Stopped {i16 decimals 1} mm off level
message 205 Drive fault {u16 hex} after {u32} starts
