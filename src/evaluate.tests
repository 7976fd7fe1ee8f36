import ./samples { answer }

expect answer("10 - 3 - 2 * -deck / 4") == "11"
expect answer(`stock["soap"]`) == "-2" and answer(`stock["rum"]`) == "0"
expect answer(`true or false and false`) == "true" and answer("not 1 == 2") == "true"

expect answer(`"09:30" < "10:00" and -1 < 0 and 2 >= 2 and 2 <= 2 and not 2 > 2 and 1 != 2`)
  == "true"

expect answer(`"tea" in stock and "te" not in stock and "Gym" in room and 2 in {1, 2}`) == "true"
expect answer(`room == {"Spa", "Gym", "Spa"} and host == {} and deck == 9`) == "true"
expect answer("size(stock) * 100 + size(room) * 10 + size(host)") == "220"
expect answer("sum(item in stock: stock[item])") == "10"
expect answer(`count(a in {1, 2, 3}: any(b in {1, 2, 3}: b > a))`) == "2"
expect answer("all(name in host: false) and not any(name in host: true)") == "true"
expect answer("here") == `"shore"`

expect answer("room") == `room has the competing values {"Gym", "Spa"}`
expect answer("host") == "host has no value"
expect answer(`size(host) == 0 or host == "Ann"`) == "true"
expect answer(`size(host) == 1 and host == "Ann"`) == "false"
expect answer("huge") == "huge doesn't fit in 64 bits"
expect answer("1 / 0") == "1 / 0 divides by zero"
expect answer("-9223372036854775808 / -1") == "-9223372036854775808 / -1 doesn't fit in 64 bits"
expect answer("9223372036854775807 + 1") == "9223372036854775807 + 1 doesn't fit in 64 bits"

expect answer("sum(n in \{9223372036854775807, 1}: n)")
  == "the sum 9223372036854775808 doesn't fit in 64 bits"
