expect button_count == 200
expect name_of(0) == "happy cow" and name_of(61) == "baby cat" and name_of(199) == "distant bee"

test "a call is the same every time, and as loud as its mood" {
  call = call_of(61)
  expect call == call_of(61)
  expect call.map(sample => Int(sample).abs()).max() == 19_660
}
