..8..
7..@6
.321.
.5.4.
.9.9.

...3#.
#...@#
.####.
.#11#.
.#..#.
.2..2.

....2#..
.....@#3
#....#.4
.#####..
.#####..
.#...#..
.1...1..

....4#...
......#..
5....2@#1
#.....#.3
.######..
.######..
.#6666#..
.#....#..
.1....1..

....3#....
......#...
....2#@#1.
4.....###.
#.....#.#.
.######...
.######...
.#5555#...
.#.6..#...
.#.6..#...

.....4#....
.......#...
.....2#@#..
3......####
#.....5##.1
.########..
.#######6..
.#######...
.#.#..#.7..
.#.#..#.7..
.1.1..1....

.....4##....
....5...#...
........##..
3....2##@##.
#.......####
#......6##.#
.#########.1
.########...
.##1111##7..
.#1#5551#.7.
.#.#...#..7.
.#.#...#....
.#.#...#....

......3###....
.....4....#...
..........##..
.......2##@##.
#........#####
#.......5###.#
.##########..1
.##########...
.##########...
.##666666###..
.#.#.....#..#.
.#.#.....#..7.
.#.#.....#....
.7.7.....7....

.......3###.....
......4....#....
...........##...
........2###@##.
#.........######
#........5###.#.
##77777######.#.
.###########..1.
.###########....
.#1##########...
.#11#66661#.#..
.#1.#.....#..#..
.#..#.....#..8..
.#..#.....#.....
.#..#.....#.....
