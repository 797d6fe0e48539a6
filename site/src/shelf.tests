test "each new key comes after the others, until there are twelve" {
  var keys: List<Text> = ["album/not a number"]
  for number in 1..12 {
    key = new_key(keys, "id") else panic("there's room")
    expect key == "album/{number}_id" and number_in(key) == number
    keys.insert(0, key)
  }

  expect new_key(keys, "id") is none
}
