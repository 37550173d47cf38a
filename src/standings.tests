type Column = Int where 1 <= it <= 4  // With so few, boats often tie.

fn places(arrivals: [Int?]) -> Text {
  rank(arrivals)
    .map(each_one => match each_one {
      none => "-"
      some(found) => if found.is_tied { "={found.place}" } else { "{found.place}" }
    })
    .join(" ")
}

expect places([30, 10, 20]) == "3 1 2"
expect places([11, 10, 11, 12]) == "=2 1 =2 4"
expect places([7, 7, 7]) == "=1 =1 =1"
expect places([none, 5, none]) == "- 1 -"

test "a place is where the boat's column first comes in the sorted columns" (
  arrivals: List<Column?>,
) {
  sorted = arrivals.filter_map(arrival => arrival).sorted()
  for index, found in rank(arrivals.map(arrival => arrival.map(column => Int(column)))) {
    expect found?.column == arrivals[index]
    finisher = found else continue
    expect sorted.find_where(column => column == finisher.column) == finisher.place - 1
    expect finisher.is_tied == (sorted.count(column => column == finisher.column) > 1)
  }
}
