fn window_of(covered: Str, shown: Str = "   ====") -> (Int, Int) {
  film = Film { first: 0, last: covered.size - 1 }
  found = arrival_window(3, film, column => covered[column] == '#', column => shown[column] == '=')
  (found.earliest, found.latest)
}

// The bow arrives in the fourth column, and # is a column in which its spot is covered.
expect window_of("##..###") == (3, 3)
expect window_of("...#...") == (3, 4)
expect window_of("..#....") == (2, 3)
expect window_of(".####.#") == (1, 5)
expect window_of("#######") == (0, 7)

// = is a column that shows some of the boat.
expect window_of("..##...", "      =") == (2, 6)
expect window_of("..##...", "       ") == (2, 7)
expect window_of("..##...", "   =   ") == (2, 4)
expect window_of("..##.#.", "     = ") == (2, 6)
