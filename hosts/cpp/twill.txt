##..##..##..##..##..##..
.##..#...##..##..##..##.
..##...#..##??##..##..##
#..##..##..##..##..##..#
##..##..##..##..##..##..
.##..#...##..##..##..##.
..##...#..##..##..##..##
#..##..##..##..##o.##..#
##..##..##..##..##..##..
.##..#...##..##..##..##.
