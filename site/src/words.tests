fn waited(above: Int, below: Int) -> Outcome { Outcome { above, below, stranded: 0 } }

expect comparison(waited(40, 28)) == "Solena waited 12 s longer than Anelos"
expect comparison(waited(5, 1205)) == "Anelos waited 1,200 s longer than Solena"
expect comparison(waited(0, 0)) == "The two cities waited just as long"

expect next_goal(waited(31, 0), :first_light).contains("to 30 s for the third star")
expect next_goal(waited(30, 30), :first_light).contains("favorite")

expect clock(65) == "1:05"
expect [60, 30, 19, 1, 0].map(tenths) == ["3.0 s", "1.5 s", "0.9 s", "0.0 s", "0.0 s"]

expect ending(:bell, Game(:watch(1))) == "The bell rang with 280 still on the way."
