19:00  maze: version 1 is in
19:00  riddle: version 1 is in
19:00  maze: Bo and Cy, please test version 1
19:00  riddle: Di and Ed, please test version 1
19:05  final: no earmark, since Cy isn't fresh for final
19:05  final: earmarked are Oz
19:05  final: earmarked are Oz, Pia
19:05  final: earmarked are Oz, Pia, Ned
19:05  maze: no earmark, since Oz is earmarked for final, which is a related puzzle
19:10  riddle: the group found a mistake, and it needs a revision
19:15  riddle: version 2 is in
19:15  riddle: Flo and Gus, please test version 2
19:20  maze: the group is stuck, and gets a hint
19:25  maze: solved, and it needs another test
19:25  maze: Di and Ed, please test version 1
19:30  riddle: solved, and it needs another test
19:30  riddle: Cy and Hal, please test version 2
19:35  maze: Di saw the answer by accident
19:35  maze: the test is called off, and it needs another test
19:35  maze: Flo and Gus, please test version 1
19:40  riddle: no swap, since Oz is earmarked for final, which is a related puzzle
19:40  riddle: Ivy steps in for Cy, so the group is Ivy and Hal
19:42  riddle: Cy saw the answer by accident
19:45  riddle: solved, and it has passed
19:50  maze: solved, and it needs another test
19:50  maze: Hal and Ivy, please test version 1
20:00  maze: solved, and it has passed
20:10  final: version 1 is in, and 7 people are still fresh for it
20:10  final: Ned and Oz, please test version 1
20:20  final: earmarked are Oz (spent), Ned (spent), now that Pia is released
20:25  final: solved, and it needs another test
20:25  final: Jo and Kit, please test version 1
20:40  final: solved, and it has passed
